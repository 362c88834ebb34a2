# Notes

## Rules that must always hold
1. From the freeze until a period ends, nothing that the door did reaches the outputs, except through the frozen schedule.
2. The compressor always gets its minimum rest, even after an outage, and however the cycles differ. Saving up its pauses loses no planned cooling.
3. The heater runs only in a regular defrost or one that's owed, and never with the compressor.
4. Periods that touch or overlap become one, with no gap, and no chosen minute is lost.
5. An outage, even in the middle of a save, leaves our dates and marks both as they were or both as we set them, and doesn't lose the schedule.
6. Our food stays cold through a period, and the milk doesn't freeze. That goes for a busy door too, and for guests or a trip that we've marked. README.md has the limits.
7. The buzzer never sounds for a door that's shut, or that has been open for less than the delay.
8. Neither the buzzer's delay nor a hush changes the cooling, the defrosts, the lamp, or what's learned and saved.

## Other rules
- Openings before the freeze may shape the schedule. That includes those in an earlier period, whose warmth is still there when learning resumes.
- With no time or no dates, the door is ignored and the schedule runs. A new refrigerator starts this way, because blank memory looks just like memory that can't be read.
- A period includes its start and not its end, and lies between 1970 and 10136. Ended periods stay in the calendar until the family replaces it.
- If a period starts within ten minutes of another's end, the door is ignored between them too.
- New dates take effect at the next tick, even if that starts or ends a period, and even if they can't be saved.
- Any stretch of time can be marked with a door use: 0 for away, or 2 or 3 for that many times the usual use, at the usual hours. Unmarked time has use 1, marking a stretch 1 clears it, and any other use is refused.
- A mark has a period's range and rounding, and includes its start but not its end. The one added last holds, and marks that touch and have the same use become one. A change that would leave more than 32 is refused, and changes nothing.
- Marks are set and saved with the dates. They never change a period or the mode, and merging periods never changes them.
- The schedule cools more at the hours when the door is used. Wherever it's in charge, a cycle's cooling or defrost is planned for the time of day and the use at that cycle's start. A higher use never plans less of either. New marks take effect by the next cycle, even in a period.
- If the time hasn't been known since the power came on, it cools evenly, for use 1. If the time is lost later, the uptime carries the time of day and the marks forward.
- What was saved before there were marks still loads, with none. That schedule, like the one in the settings, is even and ignores marks until a new one is learned. Its history still counts, so that can be after one stretch.
- The minimum rest may be up to 15 minutes. The heater and the compressor each wait ten seconds after the other stops.
- The rest at the freeze also stops the heater for ten seconds, and runs into the period if it's over ten minutes long. If the clock has lost the time, it's taken when the uptime says that the freeze is due. The uptime never ends a period.
- Cooling runs in half-hour cycles. Where a cycle's pause would be shorter than the rest, the compressor runs on, and rests in only some cycles. A rest waits for a later cycle if it would leave the damper short of its planned time.
- The door's part of the cooling goes by the hour in UTC, at the half hour nearest to a cycle's start. What doesn't fit in a cycle, or falls in a defrost, is made up over the next three hours, and then dropped. The compressor runs for at least as long as the damper needs.
- The regular defrost is timed in every mode. It starts at 11:30 and 23:30 UTC and heats for up to 20 minutes, longer when the door has been open more, or is usually used more in the 12 hours before it. It follows the marks on ordinary days too, by the use at its own start. If the time was unknown when the power came on, it starts 3½ hours later, and every 12 hours from then.
- The door's open time adds up, and each ten minutes that it's shut take a minute off. When it shuts with over an hour added up, one extra defrost is owed for each whole hour, and the rest is carried on. At most 12 are owed, counting one that's under way. An outage forgets them.
- Time in which the door isn't read neither adds to that time nor takes any off. So if the door is open at the freeze, its hours are owed once it's seen shut after the period.
- If the thermometers' first reading after a period has the fridge over 5 °C too warm, or the freezer over 11 °C, the door is taken to have stood open in it, and 12 are owed.
- If the power comes back less than four hours after a regular defrost's start, that one is taken to have been missed, and one is owed. That's only once learning has saved something, so a new refrigerator owes none.
- Extra defrosts take the next cycles that start 2, 4, 6, 8 or 10 hours after a regular defrost starts. Each heats for 20 minutes, and its cycle does no cooling, even if the door is open again or a thermometer has failed.
- They happen only in ordinary mode, and only in a cycle that starts in it. One that's under way when that mode ends stops, and counts as done, even if the clock was lost for just a tick. The rest wait.
- A time more than 1,000 days before the start of the calendar's first period counts as lost, in every way. Any other time is believed, and so is every time if the calendar is empty or unknown.
- Setting the clock changes whether a period is under way, but doesn't move the cycles until the next outage. From the next cycle, they go by the new time.
- The thermostat lets the fridge stray 1 °C from its target, and the freezer 1.5 °C.
- If a thermometer fails on an ordinary day, or reads outside -50 to 60 °C, the schedule does the cooling and the lamp still works.
- For three hours after a thermometer fails or the clock loses the time, the thermostat doesn't start the compressor in a cycle's last rest and 30 seconds, unless the schedule would have it on.
- The buzzer comes on once the door has stood open for the whole delay, counted from the first tick that finds it open, and goes off at the first that finds it shut. The delay is from 30 seconds to 30 minutes, or none for no buzzer. A failed thermometer or a mark doesn't stop it.
- A hush does nothing unless the buzzer is sounding. It lasts for ten minutes from the next tick, or until the door is found shut.
- The delay and the hush go by the uptime, and an outage forgets both the opening and the hush.
- The buzzer is off wherever the door is ignored, even for one tick. The delay then starts again, since the door may have been shut meanwhile. A hush keeps running.
- The first schedule is learned after two ordinary days, and until then the one in the settings is used. It's revised and saved every three hours, from the last seven ordinary days.
- Learning saves at most once in three hours, and only in ordinary mode. An outage loses the stretch that's under way, and the time on both sides of it counts, even if the targets were changed. With one-minute outages at least 12 hours apart, it has learned within four ordinary days, and follows a change of season within fourteen.
- Once it has saved anything, the first three stretches after an outage last 3 hours 58 minutes each. For up to six ordinary days, the schedule then comes from the averages of the last five days of eight stretches. Those leave out a day with any stretch that followed a long opening, unless they all have one.
- Once there are two days to learn from, those averages also leave out the first stretch after an outage if it starts with the fridge over 3 °C too warm, the freezer over 9 °C, or a defrost owed.
- Learning leaves out marked time, and keeps what it had, however long the mark. It loses only the stretch that's under way as a mark starts. A long opening in marked time still leaves out the day after, as below.
- The door's use in each hour is an average that takes in each new day as a quarter. Only the first five minutes of an opening count toward it. An hour that has never been seen counts as an average one.
- If marks or outages leave out the same hours each day, learning allows for the door's usual use in those hours. What the door costs is only revised after 21 hours of learning with no break, so daily marks leave it as it was.
- Learning leaves out three-hour stretches in which the door was open for over 30 minutes, a thermometer failed, or ticks were over a minute apart.
- If the door is open for over five minutes at a time, learning also leaves out that stretch and the next seven. A short break doesn't end an opening, and takes only its own length off it. If extra defrosts are owed for the door, it leaves out every stretch until the seventh after the last of them. Neither applies if it would leave less than a day to learn from. Those stretches still count toward the first two days.
