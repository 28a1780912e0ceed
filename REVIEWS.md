# Reviews

## 2027-01-09, at eefb7eb
Four bugs were found, and each was seen in the built program on a terminal.

Unless it says otherwise, a case uses the station under "Cases" in TICKET.md, without `together_percent`. That's a pit of 2 m by 5 m, with pumps of 60, 60 and 80 L/s. There's a reading every 5 seconds from second 0, the one at a switch shows the new pumps, and the log is given to `watch` so that it ends now.

### What was tried
- The ticket's seven cases with its shares, and more bad lists. All were right.
- Logs with a byte order mark, CR LF, quotes, odd text in other columns, years 0 and 9999, and a line of 3 MB. Logs that were linked, rotated, cut short, half written, replaced, or sent again.
- 880 eight-hour logs of the sample station from a separate model, with storms, slow or coarse sensors, shared mains, staggered stops and bad valves. The one false flag was of a kind that README.md gives.
- 600 wild logs at extreme stations, and random keys and window sizes in the demo. Nothing panicked. These logs, and the 880, went to the monitor through a caller that isn't committed.
- A month of readings, one a second and all in a storm, took 11 s.

### Bugs, worst first
**1. Old lines that are sent again clear a blocked pump's flag, and take down the warning.**

Input: from 0.800 m, the level goes as follows. After the line for second 1395, the lines for seconds 0 to 1000 come again, as when a logger resends its buffer. The log then goes on from second 1400.

| Seconds | On | mm a second |
|-|-|-|
| 0 to 400 | none | +2 |
| 400 to 600 | P2 | -4 |
| 600 to 1000 | none | +2 |
| 1000 to 1200 | P2, now blocked | +2 |
| 1200 to 1500 | P1 | -4 |
| 1500 to 1800 | P1 | +10 |

Right answer: what it shows without the repeat. P2 is STRUGGLING, "With every pump on (P2 left out)" is about 3m 20s, and the warning is up. README.md says that the flag clears at the pump's *next* good start, and P2 hasn't started since it was blocked. NOTES.md says that flags stay when the clock is set back, and rule 7 is there to stop this promise.

It did: P2 is "good", "With every pump on" is "holding", and there's no warning, 40 seconds before the spill. It knew of the repeat, since it listed "P2 not rated: the log repeats this time".

Repeats changed flags in three more ways:
- A clean stop from before a valve failed, sent again, cleared RUNBACK.
- With a reading every 10 seconds, RUNBACK takes two clean stops to clear. One clean stop that was sent twice cleared it.
- A blockage from before a repair, sent again, flagged the sound pump as STRUGGLING.

**2. A sound pump that empties the pit in a one-minute run is rated far too low, and flagged WEAK.**

Input: the pit is 2 m by 2 m. From 0.410 m, the level rises 1 mm a second for 200 s with every pump off. P1 is then on for 60 s, and the level falls 14 mm a second until it's at the floor, where the last three readings of the run are 0.000. It then rises 1 mm a second for 200 s with every pump off.

Right answer: P1 moves 60 L/s, so it's either rated at that or not rated. Rule 5 says that a sound station isn't flagged, and both README.md and NOTES.md say that a pump that runs in a dry pit isn't judged. With a run of 90 s it does say "not rated: the pit was empty".

It did: P1 is rated 36.0 L/s, 60%, WEAK. At the sample station, a minute's trial from 0.52 m with 2 L/s coming in rates P1 at 28.1 L/s, 47%, WEAK. A long run that ends with 50 s at the floor is rated too, at 54.6 L/s for 60.

**3. One damaged line puts another pump's runback on a sound pump.**

Input: from 0.800 m, the level rises 2 mm a second for 600 s with every pump off, and falls 12 mm a second for 120 s with P1 and P3 on. P3 stops, and 1,000 L runs back past its valve in 20 s. So the level rises 1 mm a second for 10 s with P1 alone, 7 mm a second for 10 s with every pump off, and then 2 mm a second for 300 s. The line for second 715, or the one for 720, has an empty level.

Right answer: no pump is flagged. NOTES.md says that runback after several pumps stop together flags none of them, and rule 5 covers P1. Without the damage, it lists "500 L ran back after P1, P3 stopped" and flags neither.

It did: it listed "500 L ran back after P1 stopped", and flagged P1 for RUNBACK.

**4. Once a folder has stood at the log's path, the log is never read again.**

Input: while `watch` runs, remove the log, make a folder of that name, remove it half a second later, and write the log again with more lines.

Right answer: it reads on, as NOTES.md says of a log that's replaced.

It did: it went on saying "Can't read the log: it's a folder" of what was now a plain file, and took no more readings. This is unlikely, and the screen does say that it's not current.

### For the owner to decide
These follow the ticket or a stated limit, or no rule covers them. But each could hurt a user.

1. **On a shared main, "one pump lost" promises too much while a blocked pump is running.** From 0.200 m, the level rises 8 mm a second for 150 s with every pump off, and for 160 s more with P1 on, which flags it STRUGGLING. P3 joins it and holds the level for 300 s. Losing P3 would spill in 3m 10s, as the screen says without shares. With [85, 70] it says 4m 16s, and with [60, 45] it says 10m 32s. Should a running STRUGGLING pump count at its rating, and in the number that sets the share?
2. **A level sensor that sticks in a storm gives an all-clear.** With all three on, the level rises 6 mm a second to 3.000 m, and then reads the same for five minutes. The warning goes, the countdown says "holding", and nothing questions the sensor. Should a level that never moves be flagged?
3. **A pump that's blocked is never flagged if it only starts beside another.** With P1 on and the level rising 2 mm a second, P2 starts and the rise doesn't change. Nothing is listed, and the inflow shows as 140 L/s for a real 80. A standby pump may never start alone.
4. **A running blocked pump adds its rating to the inflow.** A real 20 L/s shows as 80, and begins a storm in dry weather, even with the pump flagged. And for about the first 10 seconds after a flagged pump starts, "As things stand" went from a countdown to "holding".
5. **Only the floor counts as a dry pit.** A sound pump that's run with the water at its intake, 0.3 m up, is flagged STRUGGLING, rated at 5 L/s and left out of "With every pump on". Should the station's file give the lowest level that the pumps can reach?
6. **One lost echo takes down the warning until the next reading.** At 3.6 m and rising, a single reading of 0.000 turned 1m 39s into 11m 38s.
7. **Runback can go unnoticed where fillings are short.** At the sample station, with 40 L/s coming in and pumps that start at 1.0 m and stop at 0.7 m, 900 L ran back at each of P3's stops for eight hours. P3 wasn't flagged, since the water has to rise three times as fast as the inflow.
8. **A bare quote or a quoted line break in an unused column loses the reading.** With a note such as `6" main` on every line, no line is read. The screen does count them as skipped.
9. **Long names are cut to ten columns in the list of pumps.** "Stormwater pump 1" to "3" all show as "Stormwate…".
