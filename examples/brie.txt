# Brie for a market stall.
season: 6 weeks
window: 2 weeks
shortage limit: 25%

# Half of the new wheels ripen at one week old, and the rest at two.
ripening at age 1: 50%
ripening at age 2: 100%

ready with 2 weeks left: 4
orders: 1 at 50%, 2 at 50%

schedule one a week: 1, repeated
schedule two a week: 2, repeated
schedule three a week: 3, repeated
