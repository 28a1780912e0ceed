# Reviews

## 2027-01-09, at eefb7eb
Four bugs were found, and each was seen in the built program on a terminal.

Unless it says otherwise, a case uses the station under "Cases" in TICKET.md, without `together_percent`. That's a pit of 2 m by 5 m, with pumps of 60, 60 and 80 L/s. There's a reading every 5 seconds from second 0, the one at a switch shows the new pumps, and the log is given to `watch` so that it ends now.

### What was tried
- The ticket's seven cases with its shares, and more bad lists. All were right.
- Logs with a byte order mark, CR LF, quotes, odd text in other columns, years 0 and 9999, and a line of 3 MB. Logs that were linked, rotated, cut short, half written, replaced, or sent again.
- 880 eight-hour logs of the sample station from a separate model, with storms, slow or coarse sensors, shared mains, staggered stops and bad valves. The one false flag was of a kind that README.md gives.
- 600 wild logs at extreme stations, and random keys and window sizes in the demo. Nothing panicked. These logs, and the 880, went to the monitor through a caller that isn't committed.
- A month of readings, one a second and all in a storm, took 11 s.

### Bugs, worst first
**1. Old lines that are sent again clear a blocked pump's flag, and take down the warning.**

Input: from 0.800 m, the level goes as follows. After the line for second 1395, the lines for seconds 0 to 1000 come again, as when a logger resends its buffer. The log then goes on from second 1400.

| Seconds | On | mm a second |
|-|-|-|
| 0 to 400 | none | +2 |
| 400 to 600 | P2 | -4 |
| 600 to 1000 | none | +2 |
| 1000 to 1200 | P2, now blocked | +2 |
| 1200 to 1500 | P1 | -4 |
| 1500 to 1800 | P1 | +10 |

Right answer: what it shows without the repeat. P2 is STRUGGLING, "With every pump on (P2 left out)" is about 3m 20s, and the warning is up. README.md says that the flag clears at the pump's *next* good start, and P2 hasn't started since it was blocked. NOTES.md says that flags stay when the clock is set back, and rule 7 is there to stop this promise.

It did: P2 is "good", "With every pump on" is "holding", and there's no warning, 40 seconds before the spill. It knew of the repeat, since it listed "P2 not rated: the log repeats this time".

Repeats changed flags in three more ways:
- A clean stop from before a valve failed, sent again, cleared RUNBACK.
- With a reading every 10 seconds, RUNBACK takes two clean stops to clear. One clean stop that was sent twice cleared it.
- A blockage from before a repair, sent again, flagged the sound pump as STRUGGLING.

**2. A sound pump that empties the pit in a one-minute run is rated far too low, and flagged WEAK.**

Input: the pit is 2 m by 2 m. From 0.410 m, the level rises 1 mm a second for 200 s with every pump off. P1 is then on for 60 s, and the level falls 14 mm a second until it's at the floor, where the last three readings of the run are 0.000. It then rises 1 mm a second for 200 s with every pump off.

Right answer: P1 moves 60 L/s, so it's either rated at that or not rated. Rule 5 says that a sound station isn't flagged, and both README.md and NOTES.md say that a pump that runs in a dry pit isn't judged. With a run of 90 s it does say "not rated: the pit was empty".

It did: P1 is rated 36.0 L/s, 60%, WEAK. At the sample station, a minute's trial from 0.52 m with 2 L/s coming in rates P1 at 28.1 L/s, 47%, WEAK. A long run that ends with 50 s at the floor is rated too, at 54.6 L/s for 60.

**3. One damaged line puts another pump's runback on a sound pump.**

Input: from 0.800 m, the level rises 2 mm a second for 600 s with every pump off, and falls 12 mm a second for 120 s with P1 and P3 on. P3 stops, and 1,000 L runs back past its valve in 20 s. So the level rises 1 mm a second for 10 s with P1 alone, 7 mm a second for 10 s with every pump off, and then 2 mm a second for 300 s. The line for second 715, or the one for 720, has an empty level.

Right answer: no pump is flagged. NOTES.md says that runback after several pumps stop together flags none of them, and rule 5 covers P1. Without the damage, it lists "500 L ran back after P1, P3 stopped" and flags neither.

It did: it listed "500 L ran back after P1 stopped", and flagged P1 for RUNBACK.

**4. Once a folder has stood at the log's path, the log is never read again.**

Input: while `watch` runs, remove the log, make a folder of that name, remove it half a second later, and write the log again with more lines.

Right answer: it reads on, as NOTES.md says of a log that's replaced.

It did: it went on saying "Can't read the log: it's a folder" of what was now a plain file, and took no more readings. This is unlikely, and the screen does say that it's not current.

### For the owner to decide
These follow the ticket or a stated limit, or no rule covers them. But each could hurt a user.

1. **On a shared main, "one pump lost" promises too much while a blocked pump is running.** From 0.200 m, the level rises 8 mm a second for 150 s with every pump off, and for 160 s more with P1 on, which flags it STRUGGLING. P3 joins it and holds the level for 300 s. Losing P3 would spill in 3m 10s, as the screen says without shares. With [85, 70] it says 4m 16s, and with [60, 45] it says 10m 32s. Should a running STRUGGLING pump count at its rating, and in the number that sets the share?
2. **A level sensor that sticks in a storm gives an all-clear.** With all three on, the level rises 6 mm a second to 3.000 m, and then reads the same for five minutes. The warning goes, the countdown says "holding", and nothing questions the sensor. Should a level that never moves be flagged?
3. **A pump that's blocked is never flagged if it only starts beside another.** With P1 on and the level rising 2 mm a second, P2 starts and the rise doesn't change. Nothing is listed, and the inflow shows as 140 L/s for a real 80. A standby pump may never start alone.
4. **A running blocked pump adds its rating to the inflow.** A real 20 L/s shows as 80, and begins a storm in dry weather, even with the pump flagged. And for about the first 10 seconds after a flagged pump starts, "As things stand" went from a countdown to "holding".
5. **Only the floor counts as a dry pit.** A sound pump that's run with the water at its intake, 0.3 m up, is flagged STRUGGLING, rated at 5 L/s and left out of "With every pump on". Should the station's file give the lowest level that the pumps can reach?
6. **One lost echo takes down the warning until the next reading.** At 3.6 m and rising, a single reading of 0.000 turned 1m 39s into 11m 38s.
7. **Runback can go unnoticed where fillings are short.** At the sample station, with 40 L/s coming in and pumps that start at 1.0 m and stop at 0.7 m, 900 L ran back at each of P3's stops for eight hours. P3 wasn't flagged, since the water has to rise three times as fast as the inflow.
8. **A bare quote or a quoted line break in an unused column loses the reading.** With a note such as `6" main` on every line, no line is read. The screen does count them as skipped.
9. **Long names are cut to ten columns in the list of pumps.** "Stormwater pump 1" to "3" all show as "Stormwate…".

## 2027-01-09, a second review, at fc86f09
Five more bugs were found, and each was seen in the built program on a terminal. The code is the same as in the review above, so its four bugs still stand. The station and the readings are as they were there, unless a case says otherwise.

### What was tried
- Pits with a narrow sump, a steep cone or a narrow neck, with and without noise.
- One echo, in three sizes, at every reading of four logs with short runs and quick restarts. None of those 1,407 raised a flag, and a storm began only where the echo reached the high level.
- A damaged line at each reading around a start and a stop, pumps that are repaired, and three that stop in turn.
- Logs with ten readings a second, with every line twice, with a line only when the level changes, out of order, and from a damped sensor. Odd times and levels, and mistakes in the station's file.
- A log that's copied over itself, and one that's rotated while the program is stopped. `replay` ended with the same ratings and flags as `watch`.
- Three weeks of storms in the demo, which weren't seen to flag its sound pump. Six pumps in the smallest window, control characters in a name, SIGTERM, and closing the terminal.
- A year of readings, one every 5 seconds, took 7 s and 6 MB.

### Bugs, worst first
**1. The warning goes down when a pump that's flagged STRUGGLING starts.**

Input: from 0.400 m, the level goes as follows. It would spill at second 1085.

| Seconds | On | mm a second |
|-|-|-|
| 0 to 200 | none | +2 |
| 200 to 400 | P2, which is blocked | +2 |
| 400 to 675 | P1 | -4 |
| 675 to 1005 | P1 | +10 |
| 1005 to 1060 | P1, and P2, still blocked | +10 |

Right answer: the warning stays up. At second 1000 it's up, and "With every pump on (P2 left out)" is 7m 04s. Starting P2 changes nothing in the water, and P2 is still flagged. Rule 7 forbids promising time that depends on starting such a pump, and rule 4 forbids more time than the inflow allows.

It did: the warning was down from second 1005 to 1050, which is 50 of the last 80 seconds before the spill. Up to second 1020, "With every pump on" said "holding", and "As things stand" began at 3m 19s for a real 1m 20s. After that there was no countdown. Question 4 above saw 10 seconds of this in one row. README.md does say that a running pump counts at its rating, but not that this takes down the warning.

**2. One damaged line hides a blockage or runback, and the list doesn't say so.**

Input: from 0.800 m, the level rises 2 mm a second for 400 s with every pump off, and for 200 s more with a blocked P2 on. With P1 alone, it then falls 4 mm a second for 300 s, and rises 10 mm a second for 300 s. The line for second 545 has an empty level.

Right answer: what it shows if that line is sound, or is left out altogether. P2 is STRUGGLING, "With every pump on (P2 left out)" is 3m 19s, and the warning is up. The 145 s before the damage show the blockage plainly, and rule 5 says that it's flagged. Rule 2 sets such a cycle aside only for a rating, and no stated limit covers the flags.

It did: P2 isn't flagged, "With every pump on" is "holding", and there's no warning, 40 seconds before the spill. The only sign is "Skipped 1 line". Damage to any one of the 33 lines from second 395 to 555 loses the flag, and the same 33 lines around a stop lose RUNBACK for 1,000 L.

With a line such as `# modem ok` every two minutes in the log from examples/make_log.py, nothing is rated or flagged in eight hours. Without those lines, P2 is WEAK and P3 has RUNBACK.

**3. Sound valves are flagged RUNBACK where the pumps stop in a narrow sump.**

Input: the pit is 1 m by 1 m up to 0.8 m, and 4 m by 5 m above that. 18.3 L/s comes in, and the pumps take turns to start at 1.6 m and stop at 0.5 m. Nothing runs back, and the sensor has 3 mm of noise.

For a case with no chance in it, start at 1.000 m in that pit. The level rises 1 mm a second for 400 s with every pump off. With P1 on, it falls 2 mm a second for 300 s, and 40 mm a second for 5 s. With every pump off, it rises 20 mm a second for 10 s, and 1 mm a second for 300 s. Every reading after second 715 is 2 mm too high.

Right answer: no flag, by rule 5. README.md says that it bears up to 10 mm of noise, with a false RUNBACK only "now and then" at 10 mm.

It did: the second case lists "40 L ran back after P1 stopped", and flags P1. In the first, 11 of 170 stops were flagged, and 43 of 170 with 10 mm of noise. With no sump, none of 125 was, at either noise.

**4. A weak pump that has been repaired is flagged RUNBACK when it's tried out.**

Input: from 0.800 m, the level rises 2 mm a second whenever every pump is off, so 20 L/s comes in throughout. After 400 s, P1 lowers it 1.6 mm a second for 300 s, which rates it at 36 L/s. It's off for 400 s, and is repaired. It then lowers the level 4 mm a second for 90 s, is off for 40 s, does the same for another 90 s, and is off for 30 s.

Right answer: no RUNBACK, by rule 5. In those 40 s the water rose at just the inflow that was measured before. NOTES.md says that it has to rise three times as fast, and this isn't among README.md's false flags.

It did: it listed "800 L ran back after P1 stopped", and P1 is "WEAK, RUNBACK". If P1 was rated at 60 L/s before the same trial, it isn't flagged.

**5. When three pumps stop in turn, runback is listed against the wrong two.**

Input: from 0.800 m, the level rises 2 mm a second for 600 s with every pump off, and falls 18 mm a second for 70 s with all three on. P3 stops, then P2 after 5 s, and P1 after 5 s more. 1,000 L runs back past P3's valve in 20 s. So the level falls 5 mm a second for 5 s, rises 1 mm a second for 5 s and 7 mm a second for 10 s, and then rises 2 mm a second for 300 s.

Right answer: the list names all three, since the level can't say whose valve it was. It names both when two pumps stop 10 s apart.

It did: it listed "500 L ran back after P1, P2 stopped". That sends the fitter to the two sound valves. No pump is flagged, so this is the least of the five.

### For the owner to decide
1. **A pump that works again can hide a storm's inflow until it's rated afresh.** P1's only cycle so far was blocked, so it's rated 0.0 L/s. It's freed, and its next start clears STRUGGLING. It runs on, and holds 60 L/s at 2.8 m. The inflow shows as 0.0 L/s, and "With one pump lost (P1)" says "holding" for a real 3m 53s. At 1.6 m it says "No storm". Rule 2 keeps the rating, but the monitor has seen this pump lower the water faster than its rating allows. Should the inflow then be "not known"?
2. **Old readings that arrive late replace a pump's rating.** Three cycles rate P1 at 36 L/s, WEAK. The logger then sends three earlier cycles at 60 L/s, which the monitor hadn't seen, and returns to the present. P1 is now 60.0 L/s and "good". No line is repeated, so a cure for the first review's bug 1 may miss this. Should "the last three outputs" go by their times?
3. **A damped sensor hides runback.** At the sample station, 900 L runs back at each of P3's 14 stops. If the sensor smooths the level with a time constant of 10 s, 9 of them are found, and with 15 s none is. Should README.md say to turn the damping down?
4. **A fourth pump isn't in the picture at 80 by 24.** While it runs alone, the picture has three stopped pumps and a flowing pipe. The list of pumps has to be scrolled to show it too.
5. **A log whose lines end in CR alone gives no reason for being unread.** The screen says "NO READINGS YET" and "0 readings so far".
