# Notes

## Open questions about the spec
- **What does "as things stand" count on?** Only the pumps that are running now. The log can't tell an idle pump from a broken one, so the countdown doesn't assume that one will start. "One pump lost" takes away the strongest of those that are running.
- **What is "a cycle in which it ran alone"?** One that goes from every pump off to every pump off, with no other pump on at any reading in between. A pump that ran alone for only part of a cycle isn't rated by it.
- **What is a storm?** The engineer says, by giving an inflow and a water level. Reaching either begins one.
- **Where do the readings come from?** A CSV log that some other program adds to. There's also a simulated station, for trying the monitor without one.

## Rules that must always hold
1. Every volume follows the pit's actual shape at that depth.
2. A pump's rating changes only after a cycle in which it ran alone.
3. When inflow can't be measured separately, the screen says that it rests on earlier pump ratings.
4. The countdown never promises more time than the room left in the pit allows, and losing a pump never buys time.
5. A weak pump and water running back are flagged, and a sound station isn't.
6. Old or missing readings are never passed off as the present.
