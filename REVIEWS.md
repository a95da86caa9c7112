# Reviews

## 2027-01-09, of 8aa204c
One bug was found. In the cases below, dates are in March 2026, so 01T06 is `2026-03-01T06`. A report has dry 28, wet 23, wind 10, direction 90, cloud 6, layers 6 cb 600 and weather fine, with `/` for any other question.

### Bug: rain reports that can all be true are refused, such as five traces within a longer trace
**Input.** Send `trace 6h` at 01T06, 01T12, 01T18, 02T00 and 02T06. At 02T12, give `rain trace 36h`.

**Right answer.** The review, and then a report with `69900`. A trace is any rain under 0.05 mm (README.md), so 0.005 mm in each six hours gives all six reports. NOTES.md says that reports may differ by their rounding without conflicting, and that "traces never add up to a measured amount". With four traces in place of five, the report is sent.

**What it did.** `! conflict: the rain doesn't fit the reports that it overlaps (rain trace 36h)`. `CONFIRM` and `SEND` are refused, and giving it again brings `= correct or withhold: rain`. So the observer has to withhold a true reading or give a false one. `0.1 36h` is taken, and March then goes out as a measured amount, `82708 00001=`, though only traces fell.

The same refusal was seen in these cases:
- **The other order.** Send `trace 48h` at 03T00, and then the first four traces. At 02T06, with `drizzle`, each of `trace 6h`, `0 6h` and `0.1 6h` is a conflict. The report went out only with its rain withheld.
- **A small amount.** Send `trace 6h` 15 times, from 01T06 to 04T18. At 05T00, `0.1 96h` is refused and `0.2 96h` is taken. 0.005 mm in each six hours makes 0.08, which is read as 0.1.
- **Rounding, with no trace.** Send `1.0 6h` five times, from 01T06 to 02T06, and `1.0 12h` at 02T18. At 02T12, `6.3 36h` is refused. 1.045 mm in each six hours up to 02T12, and none after, gives all seven reports.

### For the owner to decide
Each of these was seen. None is counted as a bug, since it's documented or is how the store starts, but each could hurt a user.
1. **A maximum isn't compared with a minimum.** 03T00 with `min 30` and a missing dry bulb, and 03T12 with `max 25` and dry 24, are both sent with no query. Their periods share 12 hours, so they can't both be true.
2. **A data file that's cut short loses bulletins.** With `state.1` cut in half, the server started with 5 of its 14 bulletins, and said so only in its log. Bulletins are numbered by their count, so the office could take later ones for those that it already has. Should it refuse to start?
3. **An unnamed answer that's sent again after a dropped link is taken for the next question.** `28` for the dry bulb, sent again after resuming, became the wet bulb. At a retake, it counts as the retake. README.md warns of this.
4. **A mistyped `OBS` leaves the previous report open.** With 02T03 at its review, `OSB 2026-03-02T04`, `dry 30` and `SEND` issued 02T03 with dry 30. That can catch an observer who sends several lines at once, and doesn't wait for the review.
5. **A station at its limit of 250,000 bulletins can't withdraw a wrong report.** NOTES.md says so, and gives the office no way to make room.

### What else was tried, with nothing found
All of it was through the built server.
- 24,000 random reports, corrections and withdrawals by 40 stations, eight at a time, around a leap day and a month's end. After each, a separate model checked the conflicts, editions, trends, and day and month totals. It used the server's rounding limits, so it couldn't find the bug above. It differed at first over one month's missing hours, and agreed once it counted a fully covered stretch as complete even where rounding makes another sum larger.
- Odd numbers, hours and bytes, dates around 1900 and 1970, bad code tables, and a line that's cut off by a dropped link.
- Eight connections that withdraw or send one report at once, 40 wrong tokens, and each role trying the other's commands.
- Restarts after a kill, a second server on the same data, data behind a link or replaced in use, and files that were damaged or removed.
- Five years of overlapping rain in one chain, where a correction or a withdrawal took under 10 ms a line. A restart with 250,000 bulletins took 0.2 s.

## 2027-01-09, of 71318c3
No new bug was found. The one above is still open: `trace 36h` over five traces is refused. Dates and reports are as above.

### For the owner to decide
Each of these was seen. None is counted as a bug, since README.md or NOTES.md allows it, but each could hurt a user.
1. **An old connection is still obeyed after its station logs in again.** So lines that were held up on a stalled link can undo later work. Should a new `LOGIN` close the station's other connections?
   - `WITHDRAW` of 02T15 is held up on one connection. On a second, the observer withdraws it, and sends the right report as `COR2`. The first line then arrives, and the right report goes out as `COR3 … NIL=`.
   - A whole report is held up, sent again on a second connection, and withdrawn. The first copy then arrives, and the withdrawn readings go out as `COR2`.
   - One connection is at the review of 04T03. A second sends that report, and leaves a correction unfinished at `dry 35`. `wind 12` and `SEND` on the first then issue `COR1` with dry 35. The review shows that value, but doesn't say that it's now a correction.
2. **A `CONFIRM` that's sent again confirms the next extreme.** Send `OBS`, the named readings with `wind 50` and `gust 160` (a slip for 60), `CONFIRM` and `SEND` together. The report is held, and the gust is queried. Send the same lines again, as after a lost reply, and it goes out with `91099 00160`. README.md says that a whole report can be sent again, and warns only of unnamed answers.
3. **`cloud 0` drops the layers without a word.** With `layers 6 cb 600`, `cloud 1` is a conflict, but `cloud 0` goes straight to the review, and is sent as a clear sky. Likewise `wind 0` drops the direction. So a slip to 0 gets past the check between total cloud and layers.
4. **`= correct or withhold: wet` invites a command that closes the report.** `WITHHOLD wet` works at that prompt, but `CORRECT wet` gives `! give a UTC hour`, and `CORRECT wet 23` gives `! no report is open`. Both leave the report unfinished. `CORRECT 23`, meant as 23 degrees, opens the latest 23 UTC report if it was sent, and `wet 22` and `SEND` then reissue that one.
5. **`= rain already sent:` can be far longer than it needs to be, on a slow link.** Send `24h` rain every six hours from 2026-01-01T06 to 02T00, starting at 10.1 and rising by 0.1 each time. Correct 01T12 from 33.8 to `338 24h`. The line lists 121 periods in 5 KB, though the reports just before and after are enough to show the conflict. With 20 years of `240h` periods, one line had 1,456 periods in 61 KB.

### What else was tried, with nothing found
All of it was through the built server.
- **Upgrades.** Five earlier releases, from 2cd5e79 to 5e00cc9, were built and given random reports, corrections and unfinished ones. This release then opened each one's data, and data that had been through all five. The feed, `SHOW` and the list of unfinished reports were unchanged, and no later change failed to save.
- **The groups.** 13,600 random reports and corrections, with readings at the edges of each code figure, matched a separate SYNOP encoder, dew points and trends included.
- **The dialogue.** In those 200,000 lines, each list of retakes touched every conflict, and repeating a named answer never changed the question. Through eight kills, every unfinished report came back at the same prompt.
- **Long chains.** Sixteen patterns of overlapping rain, each over 20 years, with periods of 12, 24 or 240 hours. No whole report took over 0.2 s.
- **Slow links, in real time.** A login typed over 140 s, a pause of five minutes within a line, and an answer after 29 minutes were all taken. Silence ended a connection after one minute before `LOGIN`, and 30 after. 700 reports that were piped in before a half-close all got their replies.
- **A disk that refuses writes** during `SEND`, and then recovers. The report was kept, and issued once.
- Code tables with misspelled or repeated keys, and `OBS` with each hour of the day and no date.

## Since those reviews
The bug is fixed. So are the first review's question 1, and the second's 1, 2 and 4. The owner has settled the rest as built.
