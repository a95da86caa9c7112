# Notes

## Rules that must always hold
1. Missing rain, no rain and a trace are never mistaken for one another.
2. Rain counts toward a day or a month only if it all fell in that day or month, and it never counts twice, however my reports overlap.
3. My station's rain reports can all be true together, in whatever order I send or correct them, and reports that can all be true never conflict with each other.
4. Readings that contradict each other are never sent, whether they're in one report or in two of my station's, and in whatever order I send or correct those. So no maximum is below a dry bulb in its period, no minimum is above one, no maximum is below a minimum that it overlaps, and no rain of 0 covers a report of falling rain, however long its period is.
5. An extreme reading is sent once I've confirmed that very value, and not before. A `CONFIRM` that's sent again never confirms a different reading, while my readings are the same.
6. I'm never asked to retake more readings than it takes to settle the conflicts, and sending the same named reading again never changes what I'm asked to retake.
7. A gust that I gave stays until I change or remove it.
8. The latest edition of each total and pressure trend says what my reports now give. When I correct or withdraw a report, every one that it changed is reissued, and nothing else is.
9. What the server has accepted isn't lost or sent twice, even if the link drops or the power fails. A bulletin that the office has is never changed or removed, even by a withdrawal.
10. The readings of a report that I've withdrawn never come back unless I enter them again.
11. Nobody but my station can report for it, and once I've logged in, nothing from an older connection changes my reports.

## Other rules that a user would notice

### Questions and answers
- Any whole hour since 1900 can be reported, from 15 minutes before it.
- Pressure is as read at the station, and isn't reduced to sea level. Visibility and past weather aren't asked for.
- The wet bulb isn't asked for without a dry bulb, a direction in a calm, or layers under a clear or obscured sky.
- Changing an answer drops, without a word, any that it makes pointless, except a gust's reading. So a slip to `cloud 0` drops the layers and isn't checked against them, and `wind 0` drops the direction.
- A missing or withheld gust isn't recorded in a wind under 15 knots, so it's asked for if the wind is then raised.
- An answer outside what's possible at all, or with more decimal places than its reading has, is refused and never rounded.
- A withheld reading is coded as missing, and its value isn't kept.
- `SHOW` never sets the open report aside, and nor does `CORRECT` with a reading's name.
- `CORRECT` with just a number takes it as an hour. So `CORRECT 23`, meant as 23 degrees, reopens the latest 23 UTC report if that was sent.

### Conflicts and extremes
- What counts as impossible, extreme or contradictory is set for tropical stations near sea level. A station on a hill has to confirm its pressure in every report.
- The conflicts are listed in src/conflicts.stet, and the limits for extremes in src/extremes.stet. Over 24 hours or longer, 250 mm of rain or more has to be confirmed.
- A report is compared with the station's others only for pressure changes, and for rules 3 and 4. In a conflict with a report that was sent, the reading being entered is the only suspect.
- Equal temperatures agree, and a trace of rain fits any weather.
- Conflicts are shown once every question is answered. An answer counts as a retake only while a conflict that it's in is being shown.
- A named answer that repeats the saved value gets a `=` line only if the open question is to retake that reading, and not if it's further down the list, or is to be changed or withheld.
- A retaken reading is trusted, even if changing it would be the shorter way, until it's in a conflict with no other left to try. The observer is then asked to change or withhold one, before any more retakes. So rule 6 counts only the readings that are still in doubt.
- In `= rain already sent:`, a period has no dates if it lies wholly in the rain day of the report being entered. The list isn't always the shortest that shows the conflict, and in a long chain of overlaps it can run to many kilobytes.
- Saved data may have reports that break rule 4 between them, from before that was checked. They hold up no report that agrees with them, and are reissued when their trends change, but a correction of one has to settle its conflicts.
- `CONFIRM` names very dry air as `wet`, low cloud as `layers`, thunder as `weather`, and a change in pressure as `pressure`. A name is taken only for the open query.
- One reading may be queried more than once, as a pressure is for its value and for its fall. So a `CONFIRM pressure` that's sent again can confirm the second.
- Changing or withholding a reading takes back each confirmation that it had a part in. Giving the same value again doesn't.

### Trends, totals and bulletins
- Humidity assumes an unventilated screen, and 1013.2 hPa if the pressure is missing.
- A trend needs a report exactly 3 or 24 hours earlier. A change of 100 hPa or more is sent as its direction and `///`.
- The rain day runs from 00 to 00 UTC at every station. Traces never add up to a measured amount.
- In a month's total, any period that lies wholly in the month joins the days that it covers, even if it's a 0 or isn't counted. Joined days are totaled as one day is, and the results are added.
- A day's or a month's total is first issued once the station has reported at or after its end. It gets a bulletin only if it has a report, or a period covers some of its hours. A withdrawn report counts for neither. Once a total has a bulletin it's kept up to date, even if it's left with nothing, or the report that closed it is withdrawn.
- A late report reissues totals and trends just as a correction does. A correction that changes no answer issues nothing, but a missing reading that becomes a withheld one is a change. After the observations come the days in date order, and then the months.
- The server won't start with a code table that gives two words the same figure. A new table applies to bulletins from then on, and reissues nothing.
- Bulletins are numbered across all stations, so an observer can tell how many the others have had.

### Connections and limits
- A station's `LOGIN` waits for any change that's being saved, so its reply shows all that an older connection did. It works on a full disk. While the disk is failing in other ways, it may be refused as a failure to save, and then displaces nobody.
- A first line that isn't a valid `LOGIN` closes the connection, as does any line over 512 bytes or a failure to save. A caller may be silent for a minute before logging in, and for 30 after.
- A station may have 48 unfinished reports, and 250,000 bulletins in all. A withdrawal needs room for its bulletins too, so a station at that limit can't withdraw a wrong report, and the office has no way to make room.
