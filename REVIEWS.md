# Reviews

## 2027-01-09, at commit 27bb1ca

Two bugs, both in searches. No wrong figure, choice or recommendation was found.

### What was tried
- About 13,000 drawn files, against a separate exact model that tries every choice. They mix all
  three rules, both kinds of limit, of ripening line and of leftovers, repeated schedules, ties, and
  limits that are met exactly. Every fraction, choice, recommendation and exit code agreed. 38 more
  were given up after 3 s each, and not compared.
- About 60 odd rules, names, ranges and chances, a file cut short at every byte, a file given twice,
  CR LF, a link, a folder, a full disk, and the report piped back in. None caused a panic.
- Searches with one range changed at a time, comparing answers and times.

Below, "the Camembert cellar" is examples/camembert.txt without its schedules.

### Bug 1: a search is refused as too large, though it needn't follow the large choice

    season: 13 weeks
    window: 4 weeks
    shortage limit: 25%
    ripening at age 3: 15%
    ripening at age 4: 40%
    ripening at age 5: 70%
    ripening at age 6: 100%
    orders: 1 at 30%, 2 at 50%, 3 at 20%
    orders in weeks 1-5: 0 at 100%
    rules: oldest-first
    schedule a: 2-6, repeated

**Right answer:** `3, repeated`, with 1.86 wasted and exit code 0. Two a week misses the limit, three
meets it, and more can't waste less. As plain schedules, those two take a second together. The owner
wrote that a search is refused "only when it has to follow a choice that doesn't fit", and NOTES.md
adds that it works up from the small counts.

**What it did:** no report, exit code 4, and `the cellar is too large to follow in 4 GB of memory:
schedule "a" reached week 10`, after 23 s. Any other schedule in the file loses its report too.
`1-6` and `2-60000` are refused in the same way. Yet `0-6` and `0-60000`, which include all of those
choices, are answered with `3, repeated`, as are `1-5`, `2-4` and `3-7`.

### Bug 2: a search takes minutes to say that no choice meets the limit
Take the Camembert cellar without its two `ready with` lines, and add:

    rules: oldest-first
    schedule a: 0-12 0-12 0-12 0-12 0-12

**Right answer:** `misses the limit even as: 12 12 12 12 12`, in seconds. As a plain schedule, that
takes 4 s and misses the limit, and README.md says that such a choice rules out all the smaller ones.
With `8-12` for each range, the same report takes 8 s.

**What it did:** the right report, after 337 s, with no output meanwhile. Smaller cases show it too:
`0-5` for seven weeks takes 10 s, where `1-5` takes 0.2 s. The machine was running other searches.

### For the owner to decide
These follow the rules as they're written, or README.md or NOTES.md warns of them.

1. **Under `oldest-first above N`, a glut is recommended again.** In the Camembert cellar, sold above
   4, `2 2 2 3 3 3 2 2 60` is recommended over the same with 30 in week 9. It buys 30 more wheels to
   waste 0.0005 fewer. Both rows show 2.89 wasted, and it leaves 63 wheels. A search with `0-100` in
   that week chooses 100. Should so small a saving count as a tie, or the report warn of leftovers?
2. **Such a search can run very long, with no sign of progress.** In that cellar,
   `2 2 2 3 3 3 2 0-40 0-40` has 1,681 choices, and was stopped after 9 minutes. With `0-20 0-20` it
   takes 27 s, against 0.02 s sold oldest-first. Should there be a limit on the work?
3. **Running totals typed as `ripening at age` still give other figures with no warning.** With 25%,
   70% and 100%, "for Easter" wastes 2.67 and not 2.52. The owner has already accepted this.
