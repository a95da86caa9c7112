# Notes

## Open questions for the owner
- **Which code does the office use?** The spec doesn't give its table. Reports follow WMO's SYNOP (FM 12), with Region V's hours for the maximum and the minimum. SYNOP has no message for a rain total, so that one is our own.
- **Are the limits right for these stations?** What counts as impossible, extreme or contradictory was chosen for tropical stations near sea level. A station on a hill would have to confirm its pressure in every report.
- **When does the rain day begin?** It runs from 00 to 00 UTC at every station, and no rain period may cross that hour. So if a gauge wasn't read at 00 UTC, what it collected over that hour has to be given as missing.

## Rules that must always hold
1. Missing rain, no rain and a trace are never mistaken for one another.
2. No rainfall is counted twice, however my reports overlap.
3. Readings that contradict each other are never sent. An extreme one is sent once I've confirmed that very value, and not before.
4. I'm never asked to retake more readings than it takes to settle the conflicts.
5. When I correct a report, every total and pressure trend that it changed is reissued, and nothing else is.
6. What the server has accepted isn't lost or sent twice, even if the link drops or the power fails.
7. Nobody but my station can report for it.
