# Notes

## Open questions about the spec
README.md has the figures for each of these. In all of them, rule 6 isn't met.
- **Should the extra defrosts survive an outage?** They may be forgotten, and they are. But the ice then stays for days and is learned as a habit, so a later period's food can spoil or freeze. Saving the count with the history could repeat defrosts that were already done, which rule 3 forbids. It would take a save after each one, and they're only two hours apart.
- **What about a door that's left open in the last day or so before a period?** The extra defrosts stop at the freeze, so the period runs with an iced coil. They could be frozen into the schedule instead, which needs a new saved layout.
- **Should it keep a good schedule through outages that are under 12 hours apart, or long?** The time on both sides counts, as asked, even though it may not be typical. So a schedule that was learned earlier can be replaced by a somewhat worse one.

## Rules that must always hold
1. From the freeze until a period ends, nothing that the door did reaches the outputs, except through the frozen schedule.
2. The compressor always gets its minimum rest, even after an outage.
3. The heater runs only in a regular defrost or one that's owed, and never with the compressor.
4. Periods that touch or overlap become one, with no gap, and no chosen minute is lost.
5. An outage, even in the middle of a save, loses neither our dates nor the schedule.
6. Our food stays cold through a period, and the milk doesn't freeze. That goes for a busy door too, where it isn't met yet. A schedule that follows the time of day is wanted for that.

## Other rules
- Openings before the freeze may shape the schedule. That includes those in an earlier period, whose warmth is still there when learning resumes.
- With no time or no dates, the door is ignored and the schedule runs. A new refrigerator starts this way, because blank memory looks just like memory that can't be read.
- A period includes its start and not its end, and lies between 1970 and 10136. Ended periods stay in the calendar until the family replaces it.
- If a period starts within ten minutes of another's end, the door is ignored between them too.
- New dates take effect at the next tick, even if that starts or ends a period, and even if they can't be saved.
- The minimum rest may be up to 15 minutes. The heater and the compressor each wait ten seconds after the other stops.
- The rest at the freeze also stops the heater for ten seconds, and runs into the period if it's over ten minutes long. If the clock has lost the time, it's taken when the uptime says that the freeze is due. The uptime never ends a period.
- Cooling runs in half-hour cycles. Where a cycle's pause would be shorter than the rest, the compressor runs on, and rests in only some cycles.
- The regular defrost is timed in every mode. It starts at 11:30 and 23:30 UTC and heats for up to 20 minutes, longer when the door has been open more. If the time was unknown when the power came on, it starts 3½ hours later, and every 12 hours from then.
- When the door shuts after standing open for over an hour, one extra defrost is owed for each whole hour. At most 12 are owed, counting one that's under way. An outage forgets them.
- Time in which the door isn't read doesn't count toward an opening, and doesn't end one. So if the door is open at the freeze, its hours are owed once it's seen shut after the period.
- Extra defrosts take the next cycles that start 2, 4, 6, 8 or 10 hours after a regular defrost starts. Each heats for 20 minutes, and its cycle does no cooling, even if the door is open again or a thermometer has failed.
- They happen only in ordinary mode, and only in a cycle that starts in it. One that's under way when that mode ends stops, and counts as done, even if the clock was lost for just a tick. The rest wait.
- A time more than 1,000 days before the start of the calendar's first period counts as lost, in every way. Any other time is believed, and so is every time if the calendar is empty or unknown.
- Setting the clock changes whether a period is under way, but doesn't move the cycles until the next outage.
- The thermostat lets the fridge stray 1 °C from its target, and the freezer 1.5 °C.
- If a thermometer fails on an ordinary day, or reads outside -50 to 60 °C, the schedule does the cooling and the lamp still works.
- For three hours after a thermometer fails or the clock loses the time, the thermostat doesn't start the compressor in a cycle's last rest and 30 seconds, unless the schedule would have it on.
- The first schedule is learned after two ordinary days, and until then the one in the settings is used. It's revised and saved every three hours, from the last seven ordinary days.
- Learning saves at most once in three hours, and only in ordinary mode. An outage loses the stretch that's under way, and the time on both sides of it counts, even if the targets were changed. With one-minute outages at least 12 hours apart, it has learned within four ordinary days, and follows a change of season within fourteen.
- Once it has saved anything, the first three stretches after an outage last 3 hours 58 minutes each. For up to six ordinary days, the schedule then comes from the averages of the last five days of eight stretches. Those leave out a day with any stretch that followed a long opening, unless they all have one.
- Once there are two days to learn from, those averages also leave out the first stretch after an outage if it starts with the fridge over 3 °C too warm, or the freezer over 9 °C.
- Learning leaves out three-hour stretches in which the door was open for over 30 minutes, a thermometer failed, or ticks were over a minute apart.
- If the door is open for over five minutes at a time, learning also leaves out that stretch and the next seven. If extra defrosts are owed, it leaves out every stretch until the seventh after the last of them. Neither applies if it would leave less than a day to learn from. Those stretches still count toward the first two days.
