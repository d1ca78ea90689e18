# The cellar in camembert.txt, with ranges in place of most of its schedules.
season: 10 weeks
window: 3 weeks
shortage limit: 25%

# Each chance is for a wheel that's still unripe at that age, in weeks.
ripening at age 1: 25%
ripening at age 2: 60%
ripening at age 3: 100%

# What's in the cellar as week 1 begins.
unripe at age 1: 2
unripe at age 2: 2
ready with 2 weeks left: 2
ready with 3 weeks left: 2

# Each order is one customer who wants one wheel.
orders: 1 at 30%, 2 at 50%, 3 at 20%
orders in week 8: 3 at 1/3, 4 at 1/3, 5 at 1/3  # Easter

rules: oldest-first

# A range, such as 0-4, leaves that count for the search to choose.
schedule for Easter: 2 2 2 3 3 3 2 2
schedule standing order: 1-5, repeated, at age 1
schedule open: 0-4 0-4 0-4 0-4 0-4 0-4 0-4 0-4
