# Notes

## Open questions for the owner
None.

## Rules that must always hold
1. Missing rain, no rain and a trace are never mistaken for one another.
2. Rain counts toward a day or a month only if it all fell in that day or month, and it never counts twice, however my reports overlap.
3. Readings that contradict each other are never sent. An extreme one is sent once I've confirmed that very value, and not before.
4. I'm never asked to retake more readings than it takes to settle the conflicts.
5. When I correct or withdraw a report, every total and pressure trend that it changed is reissued, and nothing else is.
6. What the server has accepted isn't lost or sent twice, even if the link drops or the power fails.
7. Nobody but my station can report for it.
8. No report is sent that contradicts another of my station's sent reports, in whatever order I send or correct them: no maximum is below a dry bulb in its period, no minimum is above one, no maximum is below a minimum that it overlaps, and no rain of 0 covers a report of falling rain, however long its period is.
9. A gust that I gave stays until I change or remove it.
10. Sending the same named reading again never changes what I'm asked to retake.
11. My station's rain reports can all be true together, in whatever order I send or correct them.
12. The latest edition of each total says what my reports now give.
13. The readings of a report that I've withdrawn never come back unless I enter them again.
14. Withdrawing a report never changes or removes a bulletin that the office already has.
15. A `CONFIRM` that's sent again never confirms a different reading, while my readings are the same.
16. Once I've logged in, nothing from an older connection changes my reports.
17. Rain reports that can all be true together never conflict with each other.

## Other rules that a user would notice
- All times are UTC. Any whole hour since 1900 can be reported, from 15 minutes before it.
- Reports follow WMO's SYNOP (FM 12), with Region V's hours for the maximum and the minimum, and with the office's figures if `--codes` gives them. SYNOP has no message for a rain total, so that form is our own.
- What counts as impossible, extreme or contradictory is set for tropical stations near sea level. A station on a hill has to confirm its pressure in every report.
- The rain day runs from 00 to 00 UTC at every station. A rain period is any multiple of 6 hours up to 240, and may cross that hour or a month's end. Over 24 hours or longer, 250 mm or more has to be confirmed.
- An amount is never shared out among days, and no report is subtracted from another. A 0 shows that all its hours were dry, in each day and month that it reaches.
- In a month's total, any period that lies wholly in the month joins the days that it covers, even if it's a 0 or isn't counted. Joined days are totaled as one day is, and the results are added.
- Pressure is as read at the station, and isn't reduced to sea level. Visibility and past weather aren't asked for.
- The wet bulb isn't asked for without a dry bulb, a direction in a calm, a gust in a wind under 15 knots, or layers under a clear or obscured sky. Changing an answer drops any that it makes pointless, except a gust's reading. A missing or withheld gust isn't recorded in a wind under 15 knots, so it's asked for if the wind is then raised.
- An answer outside what's possible at all, or with more decimal places than its reading has, is refused and never rounded.
- The conflicts are listed in src/conflicts.stet, and the limits for extremes in src/extremes.stet. A report is compared with the station's others only for overlapping rain, for pressure changes and for rule 8.
- Conflicts are shown once every question is answered. An answer counts as a retake only while a conflict that it's in is being shown, and never if it names its reading and repeats the saved value. Such a repeat gets a `=` line only if the open question is to retake that reading, and not if it's further down the list, or is to be changed or withheld.
- A retaken reading is trusted, even if changing it would be the shorter way, until it's in a conflict with no other left to try. The observer is then asked to change or withhold one, before any more retakes. So rule 4 counts only the readings that are still in doubt.
- If a reading conflicts with a report that was sent, the reading being entered is the only suspect.
- `= rain already sent:` lists periods that are enough to show the conflict, and any others that lie wholly in the rain day of the report being entered. That's also the day whose periods have no dates.
- Reports that were sent before rule 8, or any part of it, stay as they are, even if they conflict, and are still reissued when their trends change. They hold up no report that agrees with them, but a correction of one has to settle its conflicts.
- Where rain reports differ by their rounding, a total is the largest sum of periods that don't overlap. Traces never add up to a measured amount.
- One reading may be queried more than once, as a pressure is for its value and for its fall. So a `CONFIRM pressure` that's sent again can confirm the second.
- Changing or withholding a reading takes back each confirmation that it had a part in. Giving the same value again doesn't.
- A withheld reading is coded as missing, and its value isn't kept.
- Humidity assumes an unventilated screen, and 1013.2 hPa if the pressure is missing.
- A trend needs a report exactly 3 or 24 hours earlier. A change of 100 hPa or more is sent as its direction and `///`.
- A day's or a month's total is first issued once the station has reported at or after its end. It gets a bulletin only if it has a report, or a period covers some of its hours. A withdrawn report counts for neither. Once a total has a bulletin it's kept up to date, even if it's left with nothing, or the report that closed it is withdrawn.
- A late report or a withdrawal reissues totals and trends just as a correction does. A correction that changes no answer issues nothing. After the observations come the days in date order, and then the months.
- `WITHDRAW` takes an hour only as a bulletin writes it, with both digits. So `2026-03-02T1` is refused, since it may be `2026-03-02T15` cut short.
- The server won't start with a code table that gives two words the same figure.
- A new code table applies to bulletins from then on, and reissues nothing.
- Bulletins are numbered across all stations, so an observer can tell how many the others have had.
- A station's `LOGIN` waits for any change that's being saved, so its reply shows all that an older connection did. It works on a full disk. While the disk is failing in other ways, it may be refused as a failure to save, and then displaces nobody.
- A line that isn't a valid `LOGIN` closes the connection, as does one over 512 bytes or a failure to save. A caller has a minute to log in, and may then be silent for 30.
- A station may have 48 unfinished reports, and 250,000 bulletins in all. A withdrawal needs room for its bulletins too. No bulletin is ever removed.
