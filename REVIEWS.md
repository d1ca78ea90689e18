# Reviews

## 2027-01-09, at commit 27bb1ca

Two bugs, both in searches. No wrong figure, choice or recommendation was found.

### What was tried
- About 13,000 drawn files, against a separate exact model that tries every choice. They mix all
  three rules, both kinds of limit, of ripening line and of leftovers, repeated schedules, ties, and
  limits that are met exactly. Every fraction, choice, recommendation and exit code agreed. 38 more
  were given up after 3 s each, and not compared.
- About 60 odd rules, names, ranges and chances, a file cut short at every byte, a file given twice,
  CR LF, a link, a folder, a full disk, and the report piped back in. None caused a panic.
- Searches with one range changed at a time, comparing answers and times.

Below, "the Camembert cellar" is examples/camembert.txt without its schedules.

### Bug 1: a search is refused as too large, though it needn't follow the large choice

    season: 13 weeks
    window: 4 weeks
    shortage limit: 25%
    ripening at age 3: 15%
    ripening at age 4: 40%
    ripening at age 5: 70%
    ripening at age 6: 100%
    orders: 1 at 30%, 2 at 50%, 3 at 20%
    orders in weeks 1-5: 0 at 100%
    rules: oldest-first
    schedule a: 2-6, repeated

**Right answer:** `3, repeated`, with 1.86 wasted and exit code 0. Two a week misses the limit, three
meets it, and more can't waste less. As plain schedules, those two take a second together. The owner
wrote that a search is refused "only when it has to follow a choice that doesn't fit", and NOTES.md
adds that it works up from the small counts.

**What it did:** no report, exit code 4, and `the cellar is too large to follow in 4 GB of memory:
schedule "a" reached week 10`, after 23 s. Any other schedule in the file loses its report too.
`1-6` and `2-60000` are refused in the same way. Yet `0-6` and `0-60000`, which include all of those
choices, are answered with `3, repeated`, as are `1-5`, `2-4` and `3-7`.

### Bug 2: a search takes minutes to say that no choice meets the limit
Take the Camembert cellar without its two `ready with` lines, and add:

    rules: oldest-first
    schedule a: 0-12 0-12 0-12 0-12 0-12

**Right answer:** `misses the limit even as: 12 12 12 12 12`, in seconds. As a plain schedule, that
takes 4 s and misses the limit, and README.md says that such a choice rules out all the smaller ones.
With `8-12` for each range, the same report takes 8 s.

**What it did:** the right report, after 337 s, with no output meanwhile. Smaller cases show it too:
`0-5` for seven weeks takes 10 s, where `1-5` takes 0.2 s. The machine was running other searches.

### For the owner to decide
These follow the rules as they're written, or README.md or NOTES.md warns of them.

1. **Under `oldest-first above N`, a glut is recommended again.** In the Camembert cellar, sold above
   4, `2 2 2 3 3 3 2 2 60` is recommended over the same with 30 in week 9. It buys 30 more wheels to
   waste 0.0005 fewer. Both rows show 2.89 wasted, and it leaves 63 wheels. A search with `0-100` in
   that week chooses 100. Should so small a saving count as a tie, or the report warn of leftovers?
2. **Such a search can run very long, with no sign of progress.** In that cellar,
   `2 2 2 3 3 3 2 0-40 0-40` has 1,681 choices, and was stopped after 9 minutes. With `0-20 0-20` it
   takes 27 s, against 0.02 s sold oldest-first. Should there be a limit on the work?
3. **Running totals typed as `ripening at age` still give other figures with no warning.** With 25%,
   70% and 100%, "for Easter" wastes 2.67 and not 2.52. The owner has already accepted this.

## 2027-01-09, a second review, at commit c08e2a8

Two more bugs: a needless refusal, and needless minutes. No wrong figure, choice or recommendation
was found. The code hasn't changed since the review above, so its bugs and questions still stand,
and the numbers here go on from its own.

### What was tried
- About 5,000 drawn files with `--weekly --exact`, against a new exact model. Every week's row,
  every rounded figure and fraction, the recommendation and the exit code agreed.
- The measured memory of 123 drawn large cellars, with up to 12 ripening ages and 12-week windows.
  57 were refused, and none took over 3.6 GB. Four of the refusals, run again on one processor and
  with both options, gave the same message.
- Searches with several wide ranges, and files that mix a search with a large plain schedule.
- Three files without the new rule, against the program at 69efe1a: the same reports, about as fast.
- A 520-week season, a delivery of 2,000, files of 100 MB, UTF-16 and Latin-1, odd digits and names,
  and closed input and output. None caused a panic.

### Bug 3: a search with two wide ranges is refused as too large, though its answer is small
Take the cellar of bug 1, with this schedule in place of its own:

    schedule a: 0-99 0 0 0 0-99

**Right answer:** `6 0 0 0 11`, with 1.04 wasted and exit code 0. The search needn't follow a large
choice: `0 0 0 0 20` already wastes 5.79, which rules out every choice with 20 or more in week 5.
The owner wrote that a search is refused "only when it has to follow a choice that doesn't fit".

**What it did:** no report, exit code 4, and `the cellar is too large to follow in 4 GB of memory:
schedule "a" reached week 10`, after 22 s. Yet `5-99 0 0 0 0-99` and `0-99 0 0 0 0-30` are each
answered with `6 0 0 0 11` in under a second. The Camembert cellar shows it too, sold oldest-first:
`2 0 0 0-999 0 0 0-999` is refused, and `2 0 0 5-999 0 0 0-999` gives `2 0 0 8 0 0 8` in 0.1 s.

This breaks the same rule as bug 1, but on other input, so try both after a fix. There, one narrow
range is refused and a wider one is answered. Here, the ranges are wide, and the small counts of the
first miss the limit whatever comes later.

### Bug 4: a large schedule and a search in one file take minutes more than they do apart
Take the Camembert cellar, and add these lines, where 200 is a slip for 2:

    leftovers: wasted
    rules: oldest-first
    schedule typo: 200, repeated
    schedule open: 0-4 0-4 0-4 0-4 0-4 0-4 0-4 0-4
    schedule two: 2, repeated

**Right answer:** exit code 4, naming "typo" and week 3, in seconds. The first row doesn't fit even
by itself, so nothing that the search finds can be printed. Without "open", that takes 5 s.

**What it did:** the right refusal, after 583 s, with no output meanwhile. That's nearly twice the
314 s that "open" takes by itself to give its whole report.

A file that's answered is slowed too. Take the Camembert cellar, and add:

    rules: oldest-first above 4
    schedule big: 13, repeated
    schedule open: 0-4 0-4 0-4 0-4 0-4 0-4 0-4 0-4
    schedule two: 2, repeated
    schedule three: 3, repeated

On an idle machine, this takes 164 s. It takes 52 s without "big", and 28 s without "open".

### For the owner to decide
4. **A cheese that keeps for the whole season can't be followed, even at two wheels a week.** The
   Camembert cellar with `season: 13 weeks`, `window: 13 weeks` and `2, repeated` is refused as too
   large after 29 s, though none of the new wheels can go overripe in that season. README.md says
   that the command is meant for a short window. Do you keep any such cheese?
