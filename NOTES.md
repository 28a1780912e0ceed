# Notes

## Open questions about the spec
- **What does "as things stand" count on?** Only the pumps that are running now. The log can't tell an idle pump from a broken one, so the countdown doesn't assume that one will start. "One pump lost" takes away the strongest of those that are running.
- **What is "a cycle in which it ran alone"?** One that goes from every pump off to every pump off, with no other pump on at any reading in between. A pump that ran alone for only part of a cycle isn't rated by it.
- **What about a pump that's too weak to finish a cycle alone?** Its rating can't change, so it gets a separate flag, STRUGGLING, from how little its start did.
- **What if the inflow changes at the very moment that a pump starts or stops?** A jump of about the pump's own flow, within a reading or so of its start, leaves the same level as a blockage. The monitor flags the pump, since a missed blockage is the worse mistake. In the same way, a shower of a few minutes that falls on a stop can be flagged as runback.
- **How sure does WEAK or WEAKENING have to be?** They go by the rating as it stands. One from fewer than three cycles can be pulled down by a shower that begins at the start and ends at the stop. If a pump lowers the water by less than about 1 mm a second, noise in a slow log can pass for WEAKENING. Later cycles usually put both right.
- **How quickly must the countdowns follow a cloudburst?** They wait for a rate that's steady. If the sample station's inflow jumps to 400 L/s, which overflows it in three minutes, there's no countdown for the first 90 seconds while the pumps start in turn. If they were all on already, it says "holding" for half a minute, and promises too much for a minute more. A shorter window would be quicker, but would jump about with noise and stray echoes.
- **How long can runback last?** No longer than `settle_seconds`. What goes on for much longer is taken for inflow: 900 L over three minutes isn't flagged, and 3 m³ over two leaves the pump unrated because "the inflow changed". Only a comparison of many stops could tell that from showers.
- **Should runback be looked for while another pump runs?** It isn't. So a pump that always stops before the others is never flagged for it.
- **What is a storm?** The engineer says, by giving an inflow and a water level. Reaching either begins one.
- **Where do the readings come from?** A CSV log that some other program adds to. There's also a simulated station, for trying the monitor without one.

## Rules that must always hold
1. Every volume follows the pit's actual shape at that depth.
2. A pump's rating changes only after a cycle in which it ran alone. A cycle counts once, and not at all if one of its readings is missing.
3. When inflow can't be measured separately, the screen says that it rests on earlier pump ratings.
4. The countdown never promises more time than the room left in the pit allows at the present inflow, and losing a pump never buys time.
5. A weak pump and water running back are flagged, and a sound station isn't.
6. Old or missing readings are never passed off as the present.
7. "With every pump on" never promises time that depends on starting a pump that's flagged STRUGGLING.
8. A pump's flag is cleared only by what that pump itself does.

## Other rules
- A run or a filling has no rate until it has settled and then lasted 20 seconds. Until then the last inflow is shown as held, for a few minutes at most. While pumps run, it's dropped at once if the water rises by 30 mm more than twice what it explains. There's then no countdown until there's a rate.
- A pump that hasn't been rated counts at its design flow, and the inflow says so while it runs.
- A cycle alone rates nothing if it's too short, if the inflow plainly changed close to its start, or if its start and its stop disagree by more than 20% of the design flow.
- A pump that would lower the water by less than 30 mm in two minutes, as in a pond, is never rated or called struggling. The list of what has been noticed says why.
- Nor is a pump that runs with the water within 30 mm of the floor, once its start has settled. The inflow still counts its rating then, so trying out a pump in a dry pit can begin a storm.
- A start says nothing about struggling if the rise after it isn't steady. Nor does it flag the pump if there's any sign that the inflow grew: a rise that was already quickening, one that quickened at the start, or a second bend in the level. That takes three settled readings of the filling, over 40 to 120 seconds, so a log that's slower than one a minute never shows it. The flag clears at the pump's next good start alone.
- The sensor's noise is measured at each start, from about two dozen settled readings or more. If it's above 4 mm or so, a bend or a drift that it could explain doesn't keep a pump from being flagged as struggling. Clearing the flag gets no such allowance.
- Runback after several pumps stop together is listed, but flags none of them. Runback while another pump is still running isn't looked for.
- If a pump starts again before the filling has a rate, runback is only found if the water rose three times as fast as the inflow in the runs on either side.
- A quick rise after a stop isn't runback if the rise before the stop, and the ratings of the pumps, show that a shower was just ending. A pump that hasn't been rated can't show that, so such a shower may get it flagged.
- With up to 6 seconds between readings, the one at a stop or a quick restart is a stray echo if it's more than 90 mm above both of its neighbors, or below both. Runback is then measured from the next reading. A spell's first rate leaves out an echo of that size too.
- A runback flag clears after one clean stop for each 5 seconds between readings. A stop only counts for the pumps that were still on at the reading before it.
- A storm ends 10 minutes after the inflow and the level were last high, but not while the inflow isn't known. Nor does the screen say "No storm" then.
- At or above the overflow, the inflow isn't known and there's no countdown.
- After a gap, an overflow or a clock that's set back, the inflow and the cycle start afresh. Ratings and flags stay. A run that overlaps in time with one that was rated is taken for a repeat, and rates nothing.
- When the last reading is further from the clock than `max_gap_seconds`, the screen says so, the picture stops, countdowns run on, and "holding" becomes "not known".
- A line of the log that can't be read is skipped and counted. That includes a level below -0.100 m or above 100 m.
- A line with a cell that says `time` is a header, unless it has a timestamp, or has a number and no `level_m`. After a header that's wrong, every line is skipped until the next.
- A line isn't read until it has its line break, even the last one in a replay.
- A log that's rotated, replaced or cut short carries on the same history. If the new file has the last reading, it's read on from there, so older lines that were added or corrected need a restart. One that's rewritten in place at the same size isn't noticed, and the screen says that it's not current.
- A replay jumps over gaps.
- Nothing is saved. Ratings are worked out again from the log at each start, so they reach back only as far as it does.
- Times are shown in UTC.
- A pit is at most 100 m deep and 300 m across, or 100,000 m² if surveyed. Numbers in the station's file have at most three decimal places.
- A station's file or a log's header that's wrong at the start exits with 2, and no terminal exits with 1.
