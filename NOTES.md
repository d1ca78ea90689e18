# Notes

## Open questions about the spec
None.

## Rules that must always hold
1. An unripe or expired wheel is never sold. No customer is turned away while a ready wheel is on
   the shelf, and no wheel is discarded before its selling window ends, unless it's a wasted
   leftover.
2. No wheel ripens at an age whose chance is 0%, and every wheel does at an age whose chance is
   100%. Of wheels brought in at age 0, the share that's ripe by each age is exactly the one that
   the `ripe by age` lines give.
3. The expected wheels sold, discarded and remaining add up exactly to those brought in. The
   expected wheels sold and customers turned away add up exactly to the expected orders.
4. `leftovers: wasted` discards all that remains after the last week's orders. A plain schedule's
   sales, shortages and earlier weeks are the same as with `kept`.
5. `oldest-first above N` counts the ready wheels once a week, after ripening and before the first
   order. With more than N, all of that week's orders are filled oldest-first, and otherwise all
   freshest-first. So `above 0` gives exactly the figures of oldest-first, and a number that the
   shelf never exceeds gives exactly those of freshest-first.
6. The recommended row meets the shortage limit, and no other that meets it wastes less, or wastes
   the same and brings in fewer wheels. If any row meets the limit, one is recommended. The report
   ends with the warning about leftovers just when that row's exact Left is more than its Sold.
7. No choice within a schedule's ranges that meets the limit wastes less than the one reported for
   that rule, and if any meets it, the reported one does. Pasted in as a plain schedule, that choice
   gives exactly its row's figures.
8. A run gives a whole and exact report in under about 4 GB, or is refused as too large.
   - No schedule, choice or possible season is dropped for its size, and nothing is rounded until
     it's printed.
   - A search is refused only when it has to follow a choice that doesn't fit, and never for its
     time or work.
   - A plain schedule that's too large is refused without waiting for any search, wherever it's
     listed, and is named even if a search is too large as well.
   - The refusal and its message depend only on the file, and not on the machine or the options.
9. A mistake in the cellar file is refused with its reason, and never guessed at.

## Other rules that a user would notice
- Each week's orders are independent of the other weeks', and a customer who's turned away doesn't
  come back.
- `ripe by age` lines stand for the `ripening at age` lines that give the same shares, and so apply
  in the same way to wheels that are in stock, or come in, unripe at a later age. Two ages may have
  the same share below 100%, and then nothing ripens at the second.
- A range has no spaces in it, and a plain hyphen.
- A schedule's choices are counted once, however many rules there are and however often it repeats.
- If a file has several faults, a mistake is reported first. Next comes the first schedule with too
  many choices, then the first plain schedule that's too large, and then the first such search,
  whose week is the one reached by the choice that it had to follow.
- A file that's too large even to read is refused in the name of its first schedule, at week 1. A
  mistake further on in it may then go unreported.
- `oldest-first` and `oldest-first above 0` are different rules, so both may be listed.
- Figures and the limit are printed to two places, so a printed row may not quite add up. Only
  what's impossible is shown as 0.00%, and only what's certain as 100.00%.
- A number of wheels, orders or weeks in the cellar file is at most 65,535.
- French ways of writing, such as `25 %`, `12,5%` and a no-break space before the colon of any line
  but a schedule's, are refused as mistakes.
- Lines end with LF or CR LF. Any other kind of line break between two pieces of text is refused,
  even in a comment.
- A line is refused if it gives something a second time, or goes past the end of the season.
- Two schedules have the same name if only their spaces, their invisible characters or the way that
  an accent was typed differ. Capitals and accents count, and a name can't be blank.
