# Notes

## Rules that must always hold
1. Every volume follows the pit's actual shape at that depth.
2. A pump's rating changes only after a cycle in which it ran alone. A cycle counts once, and not at all if one of its readings is missing.
3. When inflow can't be measured separately, the screen says that it rests on earlier pump ratings.
4. No countdown promises more time than the room left in the pit allows at the present inflow. A climbing one never promises more than the one beside it, and losing a pump never buys time in either column.
5. The inflow and the countdowns count the same pumps at the same flow.
6. Starting a pump that's flagged STRUGGLING buys no time in any row, even "With every pump on", until the level shows it.
7. Whenever a reading puts a storm's countdown with every pump on under `warn_seconds`, the warning is up. A level that has stopped moving never takes it down.
8. A weak pump and water running back are flagged, and a sound station isn't.
9. A pump's flag is cleared only by what that pump itself does. Neither a damaged line nor a repeated one ever raises or clears a flag.
10. Old or missing readings are never passed off as the present.

## Other rules
The limits under "Its limits" in README.md are rules too.

### The inflow and its climb
- A run or a filling has no rate until it has settled and then lasted 20 seconds. The last inflow is held until then, but for no longer than `settle_seconds` plus `max_gap_seconds` plus two minutes.
- While pumps run, a held inflow is dropped once the water rises by 30 mm more than twice what it explains, with the pumps that are counted on. With every pump off it isn't, since that may be runback.
- The inflow is never below zero. It isn't known at or above the overflow, and there's no countdown without it.
- A pump that hasn't been rated counts at its design flow, and the inflow says so while it runs.
- The inflow is steady if a minute's change is under a twentieth of `storm_inflow_lps`. Its trend isn't known while the inflow isn't, or with under three minutes of settled readings.
- The climb carries on while pumps switch and while the inflow is held. No rating goes into it, so a start or a stop is no climb, and nor are runback, the pit's shape or a stray echo.
- If starts and stops leave the last five minutes with too few settled readings, or in pieces too short to see through noise, the climb reaches further back, to ten minutes at most.
- Settled readings count toward the trend only in threes or more, between one start or stop and the next. An echo doesn't count, nor does a reading at which a pump runs with the water under 30 mm.

### The countdowns and the storm
- Each row goes by the share for the number of pumps that it counts on, rounded down to a milliliter a second. Shares at which more pumps move less are accepted. "With every pump on" can then be shorter than "As things stand".
- A STRUGGLING pump that starts, or starts again, while the inflow is held is left out of every row until there's a new figure. If no running pump is counted on, "one pump lost" says "none counts".
- The second column starts from the inflow as it has grown by the last reading. While the pumps beat the inflow, the level is taken to stay where it is. The column says "holding" if they keep up to the end of `climb_seconds`, and "not known" while the trend isn't known.
- Both columns run on between readings. When the last one is further from the clock than `max_gap_seconds`, the screen says so, the picture stops, and "holding" becomes "not known".
- A storm ends 10 minutes after the inflow and the level were last high. The screen doesn't say "No storm" while the inflow isn't known.
- Only a reading raises the warning, and it's listed once in each storm. It stays until the storm ends, or until a reading at which the level has moved, the trend is known and neither countdown is under `warn_seconds`.
- LEVEL NOT MOVING applies more than 30 mm above the floor and below the overflow. It needs some pump, though not the same one, on at each reading. Neither a gap nor a clock that's set back ends it, and a gap counts toward its 60 seconds.

### Ratings and flags
- A cycle alone goes from every pump off to every pump off, with no other pump on at any reading in between. A pump that's too weak to finish one keeps its rating.
- A cycle alone rates nothing if it's too short, if the inflow plainly changed close to its start, or if its start and its stop disagree by more than 20% of the design flow. The list of what has been noticed says why, and gives a damaged line as well as any other reason.
- A run rates nothing if, once it has settled, any reading with the pump on is within 30 mm of the floor. A start isn't judged if the water is mostly under 30 mm in the two minutes after it has settled.
- A pump that would lower the water by less than 30 mm in two minutes, as in a pond, is never rated or called struggling.
- WEAK and WEAKENING go by the rating as it stands, however few cycles it rests on.
- A start says nothing about struggling if the rise after it isn't steady. Nor does it flag the pump if there's any sign that the inflow grew: a rise that was already quickening, one that quickened at the start, or a second bend in the level. That takes three settled readings of the filling, over 40 to 120 seconds. If the level can't tell a blockage from a jump in the inflow, the pump is flagged, since a missed blockage is the worse mistake.
- The sensor's noise is measured at each start, from about two dozen settled readings or more. If it's above 4 or 5 mm, a bend or a drift that it could explain doesn't keep a pump from being flagged as struggling. Clearing the flag gets no such allowance.
- Runback after several pumps stop together is listed, but flags none of them.
- If a pump starts again before the filling has a rate, runback is only found if the water rose three times as fast as the inflow in the runs on either side.
- A quick rise after a stop isn't runback if the rise before the stop, and the pumps' ratings at their share, show that a shower was just ending. A pump that hasn't been rated is taken to have moved nothing there, but is still in the number that sets the share.
- A cycle with a damaged line still shows what its pump moved, for judging later runback alone.
- With up to 6 seconds between readings, the one at a stop or a quick restart is taken for a stray echo if it's more than 90 mm above both of its neighbors, or below both. Runback is then measured from the next reading. A spell's first rate leaves out an echo of that size too, but an echo is still drawn.
- A runback flag clears after one clean stop for each 5 seconds between readings. A stop only counts for the pumps that were still on at the reading before it.

### The log
- After a gap, an overflow or a clock that's set back, the inflow, its climb and the cycle start afresh. Ratings and flags stay.
- The log covers the time between each new reading and the next, unless that's a gap. A reading with the same timestamp as the new one before it is new too, unless it's just the same. A run whose new readings step over an earlier run that was counted rates nothing.
- A cycle carries on past old lines that are sent again, as if they weren't there. They're told from a clock that was set back by how they end: with a jump forward of more than `max_gap_seconds`, or with a reading that the log already had.
- A level from -0.100 m up to 0 is read as the floor. A line with a lower one, or one above 100 m, is skipped.
- A line with a cell that says `time` is a header, unless it has a timestamp, or has a number and no `level_m`. After a header that's wrong, every line is skipped until the next.
- A log that's rotated, replaced or cut short carries on the same history. If the new file has the last reading, it's read on from there. Otherwise no start or stop is judged across the change, and nor is one across a wrong header.
- A replay jumps over gaps.
- Nothing is saved. Ratings are worked out again from the log at each start, so they reach back only as far as it does.

### The station's file and the screen
- A pit is at most 100 m deep and 300 m across, or 100,000 m² if surveyed. Numbers have at most three decimal places, and `together_percent` can't be `null`.
- A station's file or a log's header that's wrong at the start exits with 2, and no terminal exits with 1.
- If a row's title doesn't fit beside both columns, it drops its "With", or counts the pumps that are left out in place of naming them. In a window under 24 rows or 76 columns, a storm and its warnings may leave no room for the list of what has been noticed.
