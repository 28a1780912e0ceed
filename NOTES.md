# Notes

## Rules that must always hold
1. Every volume follows the pit's actual shape at that depth.
2. A pump's rating changes only after a cycle in which it ran alone. A cycle counts once, and not at all if one of its readings is missing.
3. When inflow can't be measured separately, the screen says that it rests on earlier pump ratings.
4. No countdown promises more time than the room left in the pit allows at the present inflow. A climbing one never promises more than the one beside it, and losing a pump never buys time in either column.
5. The inflow and the countdowns count the same pumps at the same flow.
6. Starting a pump that's flagged STRUGGLING buys no time in any row, even "With every pump on", until the level shows it.
7. Whenever a reading puts a storm's countdown with every pump on under `warn_seconds`, the warning is up. A level that has stopped moving never takes it down.
8. A weak pump and water running back are flagged, and a sound station isn't.
9. A pump's flag is cleared only by what that pump itself does. Neither a damaged line nor a repeated one ever raises or clears a flag.
10. Old or missing readings are never passed off as the present.

## Other rules
The limits under "Its limits" in README.md are rules too, which the owner has accepted.

- "As things stand" counts on no pump starting, since the log can't tell an idle pump from a broken one.
- A cycle alone goes from every pump off to every pump off, with no other pump on at any reading in between. A pump that ran alone for only part of a cycle isn't rated by it.
- A pump that's too weak to finish a cycle alone keeps its rating, and is flagged STRUGGLING from how little its start did.
- If the level can't tell a blockage from a jump in the inflow, the pump is flagged, since a missed blockage is the worse mistake.
- WEAK and WEAKENING go by the rating as it stands, however few cycles it rests on.
- A run or a filling has no rate until it has settled and then lasted 20 seconds. Until then the last inflow is shown as held, for a few minutes at most. While pumps run, it's dropped at once if the water rises by 30 mm more than twice what it explains, with the pumps that the countdowns count on. There's then no countdown until there's a rate.
- A pump that hasn't been rated counts at its design flow, and the inflow says so while it runs.
- What pumps move together is rounded down to a milliliter a second. `together_percent` can't be `null`, and at a station with one pump it can only be `[]`.
- Shares at which more pumps move less than fewer do, as `[40, 30]` has it, are accepted.
- A STRUGGLING pump that stops and starts again while the inflow is held is left out too. If no running pump is counted on, "one pump lost" says "none counts".
- "With every pump on" goes by the share for all the pumps that it counts on, even if fewer would move more. It can then be shorter than "As things stand".
- A cycle alone rates nothing if it's too short, if the inflow plainly changed close to its start, or if its start and its stop disagree by more than 20% of the design flow.
- A pump that would lower the water by less than 30 mm in two minutes, as in a pond, is never rated or called struggling. The list of what has been noticed says why.
- Nor is a pump called struggling if the water mostly lies at the floor in the two minutes after its start has settled.
- A start says nothing about struggling if the rise after it isn't steady. Nor does it flag the pump if there's any sign that the inflow grew: a rise that was already quickening, one that quickened at the start, or a second bend in the level. That takes three settled readings of the filling, over 40 to 120 seconds, so a log that's slower than one a minute never shows it. The flag clears at the pump's next good start alone.
- The sensor's noise is measured at each start, from about two dozen settled readings or more. If it's above 4 or 5 mm, a bend or a drift that it could explain doesn't keep a pump from being flagged as struggling. Clearing the flag gets no such allowance.
- Runback after several pumps stop together is listed, but flags none of them.
- If a pump starts again before the filling has a rate, runback is only found if the water rose three times as fast as the inflow in the runs on either side.
- The inflow that runback is judged against counts pumps at their share too. Where one that hasn't been rated is taken to have moved nothing, it's still in the number that sets the share.
- A quick rise after a stop isn't runback if the rise before the stop, and the ratings of the pumps, show that a shower was just ending. A pump that hasn't been rated can't show that, so such a shower may get it flagged.
- With up to 6 seconds between readings, the one at a stop or a quick restart is a stray echo if it's more than 90 mm above both of its neighbors, or below both. Runback is then measured from the next reading. A spell's first rate leaves out an echo of that size too.
- A runback flag clears after one clean stop for each 5 seconds between readings. A stop only counts for the pumps that were still on at the reading before it.
- A storm ends 10 minutes after the inflow and the level were last high, but not while the inflow isn't known. Nor does the screen say "No storm" then.
- The climb carries on while pumps switch and while the inflow is held. A start or a stop is no climb, whatever the pump delivers, and nor are runback, the pit's shape or a stray echo.
- If starts and stops leave the last five minutes with under three of settled readings, or in pieces too short to see through noise, the climb reaches further back, to ten minutes at most.
- Settled readings count toward the trend only in threes or more, between one start or stop and the next. An echo doesn't count, nor does a reading at which a pump runs with the water within 30 mm of the floor.
- The second column says "not known" while the trend isn't known, and "holding" if the pumps keep up to the end of `climb_seconds`. Between readings, and when they're old, it behaves as the first does.
- The warning is listed once in each storm, even if it goes and comes back. Only a reading raises it, and not a countdown that runs on after one.
- If a row's title doesn't fit beside both columns, it drops its "With". In a window under 24 rows or 76 columns, a storm and its warnings may leave no room for the list of what has been noticed.
- At or above the overflow, the inflow isn't known and there's no countdown.
- LEVEL NOT MOVING needs some pump, though not the same one, on at each of its readings. Neither a gap nor a clock that's set back ends it, and a gap counts toward its 60 seconds.
- After a gap, an overflow or a clock that's set back, the inflow, its climb and the cycle start afresh. Ratings and flags stay.
- A cycle does carry on past old lines that are sent again, as if they weren't there. They're told from a clock that was set back by how they end: with a jump forward of more than `max_gap_seconds`, or with a reading that the log already had.
- A reading with the same timestamp as the new one before it is new too, unless it's just the same. A reading with a gap on both sides covers no time.
- When the last reading is further from the clock than `max_gap_seconds`, the screen says so, the picture stops, countdowns run on, and "holding" becomes "not known".
- A line of the log that can't be read is skipped and counted. That includes a level below -0.100 m or above 100 m.
- No start or stop is judged across a wrong header, or a change of file that loses the last reading.
- A cycle with a damaged line still shows what its pump moved, for judging later runback alone. If there's another reason not to rate it, the list gives both.
- A line with a cell that says `time` is a header, unless it has a timestamp, or has a number and no `level_m`. After a header that's wrong, every line is skipped until the next.
- A log that's rotated, replaced or cut short carries on the same history. If the new file has the last reading, it's read on from there.
- A replay jumps over gaps.
- Nothing is saved. Ratings are worked out again from the log at each start, so they reach back only as far as it does.
- Times are shown in UTC.
- A pit is at most 100 m deep and 300 m across, or 100,000 m² if surveyed. Numbers in the station's file have at most three decimal places.
- A station's file or a log's header that's wrong at the start exits with 2, and no terminal exits with 1.
