# Camembert for a village shop, from late winter until just after Easter.
season: 10 weeks
window: 3 weeks
shortage limit: 25%

# Each chance is for a wheel that's still unripe at that age, in weeks.
ripening at age 1: 25%
ripening at age 2: 60%
ripening at age 3: 100%

# What's in the cellar as week 1 begins.
unripe at age 1: 2
unripe at age 2: 2
ready with 2 weeks left: 2
ready with 3 weeks left: 2

# Each order is one customer who wants one wheel.
orders: 1 at 30%, 2 at 50%, 3 at 20%
orders in week 8: 3 at 1/3, 4 at 1/3, 5 at 1/3  # Easter

# The wheels that are brought in each week.
schedule two a week: 2, repeated
schedule three a week: 3, repeated
schedule fortnightly: 5 0, repeated
schedule for Easter: 2 2 2 3 3 3 2 2
schedule bought older: 0 2 2 2 2 3 4 2 2, at age 2
