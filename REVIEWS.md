# Reviews

## 2027-01-09, of 8aa204c
One bug was found. In the cases below, dates are in March 2026, so 01T06 is `2026-03-01T06`. A report has dry 28, wet 23, wind 10, direction 90, cloud 6, layers 6 cb 600 and weather fine, with `/` for any other question.

### Bug: rain reports that can all be true are refused, such as five traces within a longer trace
**Input.** Send `trace 6h` at 01T06, 01T12, 01T18, 02T00 and 02T06. At 02T12, give `rain trace 36h`.

**Right answer.** The review, and then a report with `69900`. A trace is any rain under 0.05 mm (README.md), so 0.005 mm in each six hours gives all six reports. NOTES.md says that reports may differ by their rounding without conflicting, and that "traces never add up to a measured amount". With four traces in place of five, the report is sent.

**What it did.** `! conflict: the rain doesn't fit the reports that it overlaps (rain trace 36h)`. `CONFIRM` and `SEND` are refused, and giving it again brings `= correct or withhold: rain`. So the observer has to withhold a true reading or give a false one. `0.1 36h` is taken, and March then goes out as a measured amount, `82708 00001=`, though only traces fell.

The same refusal was seen in these cases:
- **The other order.** Send `trace 48h` at 03T00, and then the first four traces. At 02T06, with `drizzle`, each of `trace 6h`, `0 6h` and `0.1 6h` is a conflict. The report went out only with its rain withheld.
- **A small amount.** Send `trace 6h` 15 times, from 01T06 to 04T18. At 05T00, `0.1 96h` is refused and `0.2 96h` is taken. 0.005 mm in each six hours makes 0.08, which is read as 0.1.
- **Rounding, with no trace.** Send `1.0 6h` five times, from 01T06 to 02T06, and `1.0 12h` at 02T18. At 02T12, `6.3 36h` is refused. 1.045 mm in each six hours up to 02T12, and none after, gives all seven reports.

### For the owner to decide
Each of these was seen. None is counted as a bug, since it's documented or is how the store starts, but each could hurt a user.
1. **A maximum isn't compared with a minimum.** 03T00 with `min 30` and a missing dry bulb, and 03T12 with `max 25` and dry 24, are both sent with no query. Their periods share 12 hours, so they can't both be true.
2. **A data file that's cut short loses bulletins.** With `state.1` cut in half, the server started with 5 of its 14 bulletins, and said so only in its log. Bulletins are numbered by their count, so the office could take later ones for those that it already has. Should it refuse to start?
3. **An unnamed answer that's sent again after a dropped link is taken for the next question.** `28` for the dry bulb, sent again after resuming, became the wet bulb. At a retake, it counts as the retake. README.md warns of this.
4. **A mistyped `OBS` leaves the previous report open.** With 02T03 at its review, `OSB 2026-03-02T04`, `dry 30` and `SEND` issued 02T03 with dry 30. That can catch an observer who sends several lines at once, and doesn't wait for the review.
5. **A station at its limit of 250,000 bulletins can't withdraw a wrong report.** NOTES.md says so, and gives the office no way to make room.

### What else was tried, with nothing found
All of it was through the built server.
- 24,000 random reports, corrections and withdrawals by 40 stations, eight at a time, around a leap day and a month's end. After each, a separate model checked the conflicts, editions, trends, and day and month totals. It used the server's rounding limits, so it couldn't find the bug above. It differed at first over one month's missing hours, and agreed once it counted a fully covered stretch as complete even where rounding makes another sum larger.
- Odd numbers, hours and bytes, dates around 1900 and 1970, bad code tables, and a line that's cut off by a dropped link.
- Eight connections that withdraw or send one report at once, 40 wrong tokens, and each role trying the other's commands.
- Restarts after a kill, a second server on the same data, data behind a link or replaced in use, and files that were damaged or removed.
- Five years of overlapping rain in one chain, where a correction or a withdrawal took under 10 ms a line. A restart with 250,000 bulletins took 0.2 s.
