# Notes

## Rules that must always hold
1. From the freeze until a period ends, nothing that the door did reaches the outputs, except through the frozen schedule.
2. The compressor always gets its minimum rest, even after an outage, and however the cycles differ. Saving up its pauses loses no planned cooling.
3. The heater runs only in a regular defrost or one that's owed, and never with the compressor.
4. Periods that touch or overlap become one, with no gap, and no chosen minute is lost.
5. An outage, even in the middle of a save, leaves our dates and marks both as they were or both as we set them, and doesn't lose the schedule.
6. Our food stays cold through a period, and the milk doesn't freeze. That goes for a busy door too, and for guests or a trip that we've marked. README.md has the limits.
7. The buzzer never sounds for a door that's shut, or that has been open for less than the delay.
8. Neither the buzzer's delay nor a hush changes the cooling, the defrosts, the lamp, or what's learned and saved.

## Other rules
These are the ones that neither SPEC.md nor README.md gives.

### Dates and time
- A period or a mark includes its start and not its end, is rounded outward to whole minutes, and lies between 1970 and 10136. Time that isn't marked has use 1.
- New dates take effect at the next tick, even if that starts or ends a period, and even if they can't be saved.
- If the clock loses the time, the uptime carries the time of day and the marks forward, but it never ends a period. Setting the clock doesn't move the cycles until the next outage, though each new one is planned for the new time.
- The buzzer's delay counts from the first tick that finds the door open. It and a hush go by the uptime, and a hush keeps running while the door is ignored.

### Cooling
- The thermostat lets the fridge stray 1 °C from its target, and the freezer 1.5 °C.
- If a thermometer fails on an ordinary day, or reads outside -50 to 60 °C, the schedule does the cooling.
- For three hours after a thermometer fails or the clock loses the time, the thermostat doesn't start the compressor in a cycle's last rest and 30 seconds, unless the schedule would have it on.
- The door's part of the cooling goes by the hour in UTC, at the half hour nearest to a cycle's start. What falls in a defrost is made up like what doesn't fit.
- The compressor runs for at least as long as the damper needs, so a rest waits for a later cycle if it would leave the damper short.
- The rest at the freeze also stops the heater for ten seconds, and runs into the period if it's over ten minutes long.

### Defrosts
- The regular defrost is timed in every mode. It comes every 12 hours, at 11:30 and 23:30 UTC if the time was known when the power came on. It heats for up to 20 minutes: longer when the door has been open more, is usually used more in the 12 hours before it, or is marked for more use at its start.
- The door's extra defrosts are owed when it's seen shut with over an hour of open time added up. Each takes a whole hour of that, and the rest is carried on. Time in which the door isn't read neither adds to it nor takes any off.
- The guess after a period goes by the thermometers' first reading. The guess after an outage is only made once learning has saved something, so a new refrigerator owes no defrost.
- Extra defrosts take the next cycles that start in ordinary mode 2, 4, 6, 8 or 10 hours after a regular defrost starts. Each heats for 20 minutes, even if the door is open again or a thermometer has failed.
- An extra defrost is owed until it ends. If ordinary mode ends first, even for one tick, it stops and counts as done, and the rest wait.

### Learning
- Learning watches in windows of three hours, and revises and saves the schedule after each. It leaves out a window in which the door was open for over 30 minutes. It loses the one that's under way at a mark, a failed thermometer, an outage, a tick that ignores the door, or ticks over a minute apart.
- Openings in an earlier period may shape the schedule, since their warmth is still there when learning resumes.
- If the door is open for over five minutes at a time, even in marked time, learning leaves out that window and the next seven. A short break takes only its own length off an opening. If extra defrosts are owed for ice, it leaves out every window until the seventh after the last of them. Neither applies if it would leave less than a day to learn from, and those windows still count toward the first two days.
- The door's use in each hour is an average that takes in each new day as a quarter. Only the first five minutes of an opening count toward it. An hour that has never been seen counts as an average one.
- If marks or outages leave out the same hours each day, learning allows for the door's usual use in those hours. The door's cost is only revised after 21 hours of learning with no break.
- The time on both sides of an outage counts, even if the targets were changed or an earlier version saved it. Once learning has saved anything, the first three windows after an outage last 3 hours 58 minutes each.
- For up to six ordinary days after an outage, the schedule comes from the averages of the last five days of eight windows. Those leave out a day with any window that followed a long opening, unless they all have one. Once there are two days to learn from, they also leave out the first window after an outage if it starts with the fridge over 3 °C too warm, the freezer over 9 °C, or a defrost owed.
