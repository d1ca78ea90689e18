# Notes

## Open questions about the spec
None.

## Rules that must always hold
1. An unripe or expired wheel is never sold, and no wheel ripens at an age whose chance is 0%.
   Every wheel ripens at an age whose chance is 100%.
2. The expected wheels sold, discarded and remaining add up exactly to those brought in. The
   expected wheels sold and customers turned away add up exactly to the expected orders.
3. The recommended schedule meets the shortage limit, and no other that meets it wastes less, or
   wastes the same and brings in fewer wheels. If any schedule meets the limit, one is recommended.
4. No customer is turned away while a ready wheel is on the shelf, and no wheel is discarded before
   its selling window ends, except after the last week's orders with `leftovers: wasted`.
5. A report is whole and exact, or there's none. No schedule and no possible season is dropped to
   save memory, and nothing is rounded until it's printed.
6. A mistake in the cellar file is refused with its reason, and never guessed at.
7. A whole run stays under about 4 GB, or is refused as too large. Whether it's refused, and the
   message, depend only on the file, and not on the machine or the options.
8. Of wheels brought in at age 0, the share that's ripe by each age is exactly the one that the
   `ripe by age` lines give.
9. No choice within a schedule's ranges that meets the limit wastes less than the one reported for
   that rule, and if any meets it, the reported one does. No choice is passed over for its size.
10. A printed choice, pasted in as a plain schedule, gives exactly its row's figures.
11. With `leftovers: wasted`, a plain schedule's sales, shortages and earlier weeks are the same as
    with `kept`, and the wheels sold and wasted add up exactly to those brought in.
12. `oldest-first above N` counts the ready wheels once a week, after ripening and before the first
    order. With more than N, all of that week's orders are filled oldest-first, and otherwise all
    freshest-first. So `above 0` gives exactly the figures of oldest-first, and a number that the
    shelf never exceeds gives exactly those of freshest-first.
13. A search is refused as too large only when it has to follow a choice that doesn't fit. There's
    no limit on its time or work.
14. A plain schedule that's too large is refused without waiting for any search, wherever it's
    listed. It's the one that's named, even if a search is too large as well.
15. The report ends with the warning about leftovers just when there's a recommended row, and its
    exact Left is more than its exact Sold. The warning changes no recommendation and no exit code.

## Other rules that a user would notice
- Each wheel ripens independently of the others, and each week's orders are independent too.
- `ripe by age` lines stand for the `ripening at age` lines that give the same shares, and so apply
  in the same way to wheels that are in stock, or come in, unripe at a later age. Two ages may have
  the same share below 100%, and then nothing ripens at the second.
- A `ripe by age` share is refused if it's below an earlier age's, or comes after one of 100%. So is
  a file that has both kinds of ripening line.
- A customer who's turned away doesn't come back the next week.
- A schedule that's exactly at the shortage limit meets it.
- A range has no spaces in it, and a plain hyphen.
- A schedule's choices are counted once, however many rules there are and however often it repeats.
  The first schedule with too many is named, even if a plain one is too large, but any mistake in
  the file is reported before that.
- Of several plain schedules that are too large, the first is named. So is the first such search, if
  every plain schedule fits. Its week is the one reached by the choice that it had to follow.
- `oldest-first` and `oldest-first above 0` are different rules, so both may be listed.
- Figures and the limit are printed to two places, so a printed row may not quite add up. Only
  what's impossible is shown as 0.00%, and only what's certain as 100.00%.
- A number of wheels, orders or weeks in the cellar file is at most 65,535.
- A file that's too large even to read is refused in the name of its first schedule, at week 1. A
  mistake further on in it may then go unreported.
- French ways of writing, such as `25 %`, `12,5%` and a no-break space before the colon of any line
  but a schedule's, are refused as mistakes.
- Lines end with LF or CR LF. Any other kind of line break between two pieces of text is refused,
  even in a comment.
- A line is refused if it gives something a second time, or goes past the end of the season.
- Two schedules have the same name if only their spaces, their invisible characters or the way that
  an accent was typed differ. Capitals and accents count, and a name can't be blank.
