# Wheels Ready in Time

This command helps the manager of a small cheese cellar decide how many wheels to bring in each
week. Soft cheeses ripen at their own pace, and stay at their best for only a few weeks. With too
few wheels, customers are turned away, and with too many, wheels go overripe.

You describe your cellar and some schedules in a text file. The command works out the exact odds of
shortages and waste for each schedule, and recommends the one that wastes least within your limit on
shortages. It can also search for a better schedule than yours.

## A first run

This cellar file is [examples/brie.txt](examples/brie.txt):

```text
# Brie for a market stall.
season: 6 weeks
window: 2 weeks
shortage limit: 25%

# Half of the new wheels ripen at one week old, and the rest at two.
ripening at age 1: 50%
ripening at age 2: 100%

ready with 2 weeks left: 4
orders: 1 at 50%, 2 at 50%

schedule one a week: 1, repeated
schedule two a week: 2, repeated
schedule three a week: 3, repeated
```

A ripe wheel can be sold for two weeks, and four are ready at the start. One or two customers come
each week, and the manager accepts a 25% chance of turning anyone away. To compare the three
schedules, build the command and give it the file:

    stet build
    tmp/main examples/brie.txt

```text
                              Brought                        Chance  Turned  Chance of
Schedule      Rule                 in  Sold  Wasted  Left  of waste    away   shortage  Limit
one a week    oldest-first         10  7.33    1.00  1.67    75.00%    1.67     87.89%  missed
one a week    freshest-first       10  6.78    1.59  1.63    89.06%    2.22     95.31%  missed
two a week    oldest-first         16  9.00    2.33  4.67    94.41%    0.00      0.00%  met
two a week    freshest-first       16  8.66    3.63  3.72    99.90%    0.34     30.05%  missed
three a week  oldest-first         22  9.00    5.57  7.43   100.00%    0.00      0.00%  met
three a week  freshest-first       22  8.98    6.95  6.07   100.00%    0.02      2.15%  met

Shortage limit: a 25.00% chance of turning anyone away during the season.
Recommended: "two a week", sold oldest-first. None that meets the limit wastes less.
```

Each schedule has a row for each rule for filling orders: a customer gets either the oldest ready
wheel or the freshest. Brought in counts the opening stock too. Sold, Wasted, Left and Turned away
are the expected numbers of wheels or customers over the season. The two chances are those of at
least one overripe wheel, and of at least one customer turned away.

Here, one a week wastes least but misses the limit, so two a week is recommended. Least waste wins,
however narrowly, and the wheels that are left don't count against a schedule. So if the recommended
row's Left is more than its Sold, going by the exact figures, the report ends with this line:

    It leaves more wheels than it sells. Leftovers cost nothing unless you add "leftovers: wasted".

Add `--weekly` to see running totals for each week, or `--exact` to see the figures as fractions.
Give `-` as the file to read standard input.

| Exit code | What it means |
|-|-|
| 0 | A schedule is recommended. |
| 1 | No schedule meets the limit. |
| 2 | The file or the command line has a mistake, or the file can't be read. |
| 3 | The report couldn't be written. |
| 4 | The run is refused, because the cellar is too large or a schedule has too many choices. |
| 141 | Whatever was reading the report stopped early. |

## The cellar file

Lines may come in any order, and `#` starts a comment. Ages are in weeks, and a chance is written as
`12.5%` or `1/8`. [examples/camembert.txt](examples/camembert.txt) is a fuller example, which the
rest of this page calls the Camembert cellar.

| Line | What it says |
|-|-|
| `season: 10 weeks` | How long to follow the cellar. |
| `window: 3 weeks` | How long a wheel can be sold, counting the week in which it ripens. |
| `shortage limit: 25%` | The highest acceptable chance of turning anyone away. `1.5 customers` limits their expected number instead. A row that's exactly at the limit meets it. |
| `ripening at age 2: 60%` | The chance for a wheel that's still unripe at that age. Give each age, from the first at which a wheel can ripen to one with 100%. |
| `ripe by age 2: 70%` | Or instead, the share of all wheels that have ripened at that age or before. Give each age here too, up to the first with 100%. A share can't be below an earlier one. |
| `unripe at age 1: 2` | Two unripe wheels are in stock as week 1 begins. Optional. |
| `ready with 2 weeks left: 3` | So are three ready ones, which can be sold in weeks 1 and 2. Optional. |
| `orders: 1 at 30%, 2 at 70%` | The chance of each number of orders in a week. An order is one customer who wants one wheel. |
| `orders in weeks 7-8: 4 at 100%` | Other odds for some weeks, or for one with `in week 8`. Optional. |
| `schedule early: 4 0 2` | A schedule's name, and its new wheels for weeks 1, 2 and so on. It then stops, unless you add `, repeated`. Wheels come in unripe, at age 0 unless you add `, at age 2`. |
| `schedule open: 2 0-4 1-3` | Any count may be a range, with both ends included. The command then searches for the best choice, as below. |
| `rules: oldest-first, freshest-first` | Whether a customer gets the wheel that ripened first, or last. These two are compared if this is left out. |
| `rules: oldest-first above 4` | A third rule for that list: freshest-first, except in a week with more than 4 ready wheels, as below. |
| `leftovers: wasted` | Every wheel that's still there after the last week's orders, ready or unripe, is discarded in that week. With `kept`, or if this is left out, they cost nothing. |

A file uses one kind of ripening line. These two columns say the same thing, since 60% of the 75%
that are still unripe is another 45% of all wheels:

| Out of the wheels still unripe | As running totals |
|-|-|
| `ripening at age 1: 25%` | `ripe by age 1: 25%` |
| `ripening at age 2: 60%` | `ripe by age 2: 70%` |
| `ripening at age 3: 100%` | `ripe by age 3: 100%` |

If your records say "70% are ripe by two weeks", use `ripe by age`. **Running totals that are typed
as `ripening at age` can't be detected,** and give the wrong figures with no warning.

Each week, new wheels come in, wheels ripen, orders are filled, and the wheels whose window has
ended are discarded, in that order.

### Selling the oldest first only when the shelf is crowded

    rules: freshest-first, oldest-first above 4, oldest-first above 3, oldest-first

With `oldest-first above 4`, the ready wheels are counted once each week, after ripening and before
the first order. Unripe wheels don't count. If there are more than 4, all of that week's orders are
filled oldest-first. Otherwise they're all filled freshest-first. The next week is counted afresh.

The number is a whole one from 0 to 65,535. You can list the rule with several numbers, once each,
with or without the other two rules. `above 0` gives the figures of oldest-first, and a number that
the shelf never exceeds gives those of freshest-first. This is "for Easter" in the Camembert cellar:

| Rule | Wasted | Chance of shortage |
|-|-|-|
| freshest-first | 5.82 | 66.91% |
| oldest-first above 4 | 3.11 | 8.08% |
| oldest-first above 3 | 2.58 | 3.24% |
| oldest-first | 2.52 | 2.83% |

## How large a cellar can be

The command follows every mixture of unripe and ready wheels that the cellar could hold, so it's
meant for a small stock and a short window. Time and memory grow steeply with the wheels that come
each week, with the number of ages at which they may ripen, and with each week of the window.

This table is for one schedule under the two usual rules, with 1 to 3 orders a week. **All the times
on this page are from one machine,** and on another, several searches took two to three times as
long.

| Ripe at | Wheels a week | Window | Season | Time | Memory |
|-|-|-|-|-|-|
| 1 to 3 weeks | 2 | 3 weeks | 52 weeks | under 1 s | 4 MB |
| 1 to 3 weeks | 10 | 3 weeks | 26 weeks | 20 s | 1 GB |
| 1 to 3 weeks | 3 | 6 weeks | 26 weeks | 15 s | 700 MB |
| 1 to 3 weeks | 3 | 7 weeks | 26 weeks | 4 to 5 minutes | 3 GB |
| 3 to 6 weeks | 6 | 3 weeks | 13 weeks | 6 s | 1 GB |
| 3 to 6 weeks | 6 | 4 weeks | 13 weeks | refused after 20 s | 3 GB |

A whole run stays under about 4 GB, however many schedules and processors there are. Up to four rows
of the report are worked out side by side, and any that don't fit start again with more room.

**If a row doesn't fit even by itself, the whole run is refused.** There's no report, the exit code
is 4, and the message names the schedule and the week that it reached. Try fewer wheels, fewer
ripening ages or a shorter window. The file's contents and each week's results take room too, so
with very many schedules or weeks, try fewer of those. No run is refused for the time that it takes.

Size is estimated from the data, and not measured, so a file gets the same answer on every machine.
The estimate is cautious, so a cellar is typically refused at a little over 3 GB. It leaves out the
file's own text, which is read whole, and would only matter at hundreds of megabytes.

## Searching for a schedule

If you write a range in place of a count, the command chooses that count for you.
[examples/search.txt](examples/search.txt) is the Camembert cellar, sold oldest-first, with these
schedules:

    schedule for Easter: 2 2 2 3 3 3 2 2
    schedule standing order: 1-5, repeated, at age 1
    schedule open: 0-4 0-4 0-4 0-4 0-4 0-4 0-4 0-4

`tmp/main examples/search.txt` prints:

```text
                              Brought                         Chance  Turned  Chance of
Schedule        Rule               in   Sold  Wasted  Left  of waste    away   shortage  Limit
for Easter      oldest-first       27  21.07    2.52  3.41    84.58%    0.03      2.83%  met
standing order  oldest-first       38  21.10    8.26  8.64    99.99%   <0.01      0.06%  met
open            oldest-first       27  20.72    1.07  5.22    56.94%    0.38     24.75%  met

"standing order", sold oldest-first, is best as: 3, repeated, at age 1
"open", sold oldest-first, is best as: 0 2 2 2 4 1 4 4

Shortage limit: a 25.00% chance of turning anyone away during the season.
Recommended: "open", sold oldest-first. None that meets the limit wastes less.
```

A choice is one number from each range. With `repeated`, the numbers are chosen once and then
repeat. Each rule gets its own best choice: of those that meet the limit, the one that wastes least.
A tie goes to fewer wheels brought in, then to fewer customers turned away, and then to the smaller
number at the first place where they differ. If none meets the limit, the row is for the top of
every range. Paste a choice in as a plain schedule, and you get the same row.

Leftovers cost nothing unless you add `leftovers: wasted`, so a search may pile up wheels in the
last weeks, as this one does. With that line, "open" is best as `0 4 1 2 4 4 1 0`.

### How long a search takes

The search is exact, though it follows only some of the choices. More wheels never mean more
customers turned away, so a choice that misses the limit rules out all the smaller ones. Sold
oldest-first or freshest-first, they never mean less waste either, so one that wastes too much rules
out all the larger ones. It starts with the choices that could waste least, so a range can go far
past what could be followed, as `1-60000, repeated` does. If no choice meets the limit, the search
usually takes one to two times as long as the top of every range would by itself.

**With `oldest-first above 4`, more wheels can mean less waste,** since they may crowd the shelf and
so get the old ones sold. The search then works out a floor under the waste of a group of choices,
and skips the group only if even that is too much. This takes longer.

These times are for the Camembert cellar:

| Ranges | Choices | Rule | Leftovers kept | Leftovers wasted |
|-|-|-|-|-|
| `1-20, repeated` | 20 | both | under 1 s | under 1 s |
| `0-4` for six weeks, then `3 3` | 15,625 | oldest-first | 4 s | 17 s |
| `0-4` for eight weeks | 390,625 | oldest-first | 7 s | 4 to 5 minutes |
| `0-4` for eight weeks | 390,625 | freshest-first | 25 s | 90 s |
| `0-4` for eight weeks | 390,625 | oldest-first above 4 | 45 s | 8 minutes |
| `0-9` for six weeks | 1,000,000 | oldest-first | 40 s | 2 to 3 minutes |
| `0-9` for six weeks | 1,000,000 | oldest-first above 4 | 3 to 4 minutes | not timed |

Each row of the report is searched on one processor. A larger cellar takes longer for every choice
that's followed.

### When a search is refused

A schedule with over 1,000,000 choices is refused at once, with exit code 4. Otherwise the plain
schedules go before the searches, wherever they're listed. So one that's too large is refused
without waiting for a search, and it's the one that's named.

A search has the same limit on memory as any other row, less what it takes to keep track of its
choices, which is usually a few megabytes. It never settles for the best of those that fit. **It's
refused as too large in just these cases:**

- No choice meets the limit, and the top of every range, which the row would be for, doesn't fit.
- A choice that doesn't fit could still be the best, because neither of these rules it out:
  - A smaller choice that fits shows that it wastes more than the best one found, or as much with
    more wheels. Under a rule such as `oldest-first above 4`, it's the floor worked out from that
    choice that has to show this, and the floor has to fit too.
  - The search has found that it misses the limit. Either a larger choice that fits does, or too
    many customers are turned away in weeks when no wheel from the ranges could be ready.

Lowering the tops of the ranges may help. Two kinds of search can go on for a long time before
they're refused, since they first have to try nearly everything that fits:

- Several wide ranges, when no choice that fits meets the limit even in the weeks that they serve.
- A wide range in the last weeks, with leftovers kept and a rule such as `oldest-first above 4`.
  Each further wheel there may lower the waste a little, so keep those ranges short.

## What's proved

It's proved that an unripe or expired wheel is never sold, that the figures add up, and that by
those figures the recommended row wastes least within the limit. **That each figure is the right one
is only tested,** and so are reading the file and printing the report. The proofs don't say that a
run finishes, that it fits in memory, or that it's refused only when it has to be.

Except where they say otherwise, these rules are proved for every run that gives a report:

- `ripe by age` totals are turned into chances that leave exactly the given share of wheels ripe by
  each age. That step fails just when a total falls, or comes after one of 100%.
- A sale only takes wheels that have ripened and are still within their selling window.
- Each line of the opening stock comes in once, as it was given. No other wheel comes in ready.
- No wheel ripens at an age whose chance is 0%, and every wheel does at an age whose chance is 100%.
  An age's chance applies only to wheels of that age.
- Each week, that week's delivery comes in, the wheels of each age get one chance to ripen, and then
  that week's orders are filled by the row's rule.
- Under `oldest-first above N`, the shelf is counted once a week. The oldest wheels are sold if more
  than N are ready, and otherwise the freshest. With 0 for N, it's always the oldest. Which wheels
  are sold for a given count is proved. That one count serves the whole week is only tested.
- A sale leaves an order unfilled only if no ready wheel is left. After it, the end of the week
  discards the wheels whose window has ended, and no others, unless leftovers are wasted.
- Leftovers are only wasted if the season says so, and only after the last week's orders. Nothing is
  then left, so the wheels sold and wasted add up exactly to those brought in. Discarding them
  changes no sale and no shortage.
- At the end of every week, the expected wheels sold, wasted and left add up exactly to the opening
  stock and the deliveries so far. The chances of all that the cellar could hold add up to 100%.
- At the end of every week, the expected wheels sold and customers turned away add up exactly to the
  expected orders so far.
- The chance of a shortage is 0% just when the expected number turned away is 0, and it's never
  above that number. The same goes for the chance of waste and the expected number wasted.
- The odds of a week's orders are exactly the chances that were given. The odds of how many wheels
  ripen are exactly those of wheels that ripen independently, each with its age's chance.
- Each schedule has one row for each rule, in the order given, with its own name and its own
  figures. None is left out, and there are no others.
- For a schedule with ranges, the row has the figures of one choice within them, just as if that
  were a plain schedule.
- **Given the four facts about more wheels below, which are only tested,** that choice is the best.
  If any choice meets the limit, it does, and none that meets it wastes less or wins a tie with it,
  even one that's too large to follow. Otherwise it's the top of every range.
- By the rows' figures, the recommended row meets the shortage limit, and no other that meets it
  wastes less. If any meets it, one is recommended. A tie goes to fewer wheels brought in, then to
  fewer customers turned away, and then to the earlier row.

## What's only tested

- The sums above don't settle how much is sold, or the exact chances of waste and of a shortage. So
  the figures are compared, fraction for fraction, with two plain models:
  - One plays out every possible season, for a few wheels that ripen by age 2 (src/season.tests).
  - The other starts from a cellar file's text (src/whole_season.tests). It tries a cheese that
    ripens at 3 to 6 weeks over 13 weeks, every age up to 26, drawn seasons of 12 weeks with a few
    uncertain wheels, and drawn years of many wheels with nothing left to chance.
- A search relies on four facts about more wheels, whatever memory each forecast is given.
  src/search.stet says why they're so, and src/search.tests tries them on drawn cellars.
  - They never raise the expected number turned away, or the chance of a shortage.
  - They never lower the expected waste, except under `oldest-first above` 1 or more.
  - Under those rules, no choice in a group wastes less than the floor that the search works out.
  - They can't help in a week when none of them could be ready. So if the search finds that those
    weeks alone miss the limit, every choice in the group does.
- Whole searches are compared with writing out every choice as a plain schedule, which also checks
  that a printed choice can be pasted in.
- Tests check that a search is refused only in the cases above, by giving drawn searches just the
  room for the choices that waste doesn't rule out.
- Tests check that a search with no answer takes about as long as its top (test/no_choice.sh), that
  a plain schedule's refusal waits for no search, and that a large schedule and a search take no
  longer together than apart (slow/together.sh).
- Tests check that over a whole season `oldest-first above 0` has the figures of oldest-first, and
  that a number that the shelf never exceeds has those of freshest-first.
- Tests check that a season with leftovers wasted has the same earlier weeks, sales and shortages as
  with them kept. The first model above checks its chance of waste.
- Tests check that a run stays under 4 GB, that one which fits isn't refused, and that the figures
  are the same however much memory is left for them. src/memory.tests tries small limits, and
  slow/memory.sh measures the built program on each way in which a run can grow.
- Tests check that the share of a delivery that's ripe by each age, in the report, is the running
  total given.
- Tests cover reading the cellar file, refusing its mistakes, counting a schedule's choices,
  rounding and printing the report with its warning, and the exit codes. test/readme.sh compares the
  first cellar file and both reports on this page with the real ones.

## What's checked as it runs

- Each time a file is read, the command checks that a week's chances of orders add up to 100%.
- It checks that reducing a fraction rounds nothing away, since the library's greatest common
  divisor isn't proved. If it did, the command would stop and print no figures.

## Changing the program

`stet prove --thorough` proves the claims, and `stet test --thorough --scripts` runs the tests. The
scripts in slow/ take minutes, so they're run by hand. [NOTES.md](NOTES.md) has the rules that must
always hold. A run goes through the modules in src/ in this order:

1. cellar_file.stet reads the file into a question.
2. sharing.stet shares the memory among the report's rows, by the estimates in memory.stet.
3. plan.stet works out one row. It follows a plain schedule with season.stet, or finds the best
   choice from some ranges with search.stet.
4. recommendation.stet picks a row, and report.stet writes the report.
