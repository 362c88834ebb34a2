# Reviews
These say what was found at the time. Bugs 1 to 4 have since been fixed, and so has the ice from outages that cover both defrosts. For bug 5, README.md's promise now needs working thermometers.

## 2027-01-09, after the buzzer
Three bugs, all in how cold the food stays. None was found in the buzzer, in the door's isolation, in the compressor's protection or in the saves.

**What was tried,** from a separate project that imports the package:
- The buzzer against a model written from the ticket, over 30 million ticks with drawn delays, hushes, outages, full calendars, wild clocks, uptime jumps and NaN readings. It never differed, and nothing panicked.
- A save of 120 periods and 32 marks, cut at every byte. README.md's samples.
- The food with other time zones, targets and rests, random openings, a warm start, outages of up to three days, guests every week, daily marks, long openings, and kitchens that change by the hour or the day.

The cases below use `Bench` with the default settings and a tick every second. Times are in UTC, and the first period starts on Friday 2027-01-08 at 16:27. The door's habits are those in tests/families.tests, and n times a habit is as in tests/guests_and_trips.tests. Temperatures are the fridge's food.

### Bug 1. A door left open on one Sabbath freezes or spoils the food on the next two
**Input.** Plug it in seven days before the first of three 25-hour periods, a week apart, with the door used at meals. In the first period, leave the door open from Friday 22:00 for 8 or 12 hours. Then use it as usual.

**Right answer.** 1 to 5.5 °C in the later periods. README.md promises that for a door that "was open for at most 12 hours and shut at least 36 hours before", and this one shut six days before. The harm in the first period is a named limit, but the later harm isn't, and it breaks rule 6. The same opening a day later, after the period, gives 2.7 to 3.7 °C in both.

**What it did.** This is also the opening that the buzzer can't announce.

| Open for | Kitchen | A week later, in °C | Two weeks later |
|-|-|-|-|
| 8 hours | 22 °C | -1.1 to 3.3 | 2.8 to 3.5 |
| 8 hours | 33 °C | -3.7 to 3.1 | 2.3 to 3.5 |
| 12 hours | 22 °C | 0.6 to 2.9 | -3.6 to 3.4 |
| 12 hours | 33 °C | 8.0 to 10.4 | -7.5 to 3.1 |

### Bug 2. In a kitchen that's cooler at night, a right mark freezes the milk
**Input.** The kitchen is 25 °C from 07:00 to 22:00 and 19 °C otherwise, every day. Plug it in seven days before a 73-hour period, with the door opened every half hour. Mark the period 3, and open the door three times as often in it.

**Right answer.** The milk doesn't freeze. Rule 6 covers "guests or a trip that we've marked", and no limit in README.md excuses an ordinary day's warmth. Its table has 2 to 4.5 °C for this row. A steady 22 °C kitchen gives 2.8 to 4.0, and this kitchen with no guests and no mark gives 2.8 to 3.8.

**What it did.** Food fell to -2.2 °C, or -1.4 in a 25-hour period. With 24 °C by day and 20 by night, it fell to -0.6. A trip that's marked 0 goes the other way, and reached 7.0 °C where a steady kitchen gives 3.6.

### Bug 3. Marking the nights as away, truthfully, spoils the next period's food
**Input.** A 33 °C kitchen, with the door opened every ten minutes from 07:00 to 22:00. Plug it in at 00:00 on 2026-12-18. For the 14 nights from December 25, mark 23:00 to 06:00 as 0. The door is never opened at those hours anyway. The 73-hour period isn't marked, and has the usual use.

**Right answer.** About what the same door gives with no marks, which is 2.6 to 4.2 °C. NOTES.md says that if marks leave out the same hours each day, learning allows for the door's usual use in them, and it had a whole unmarked week to see that.

**What it did.** Food reached 7.9 °C. With the family away from 21:30 to 06:30, it reached 9.2 °C in a 28 °C kitchen and 5.6 in a 22 °C one, against 4.3 and 4.0 if that isn't marked. Some other hours, such as 22:00 to 07:00, are fine.

### Gaps for the owner to decide
Each was tried, and could hurt a user. The door is used at meals in a 22 °C kitchen, unless it says otherwise.

README.md doesn't give the harm in these:
- **A change of weather in the days before a period.** The schedule goes by the last seven days. If a 30 °C kitchen drops to 22 three full days before a 25-hour period, food falls to -1.3 °C. If it rises from 22 to 30, food reaches 8.3.
- **A long mark stops all learning.** With guests marked for nine weeks, in which the kitchen goes from 22 to 30 °C, food reaches 9.1 °C in the ninth period. From 30 to 22, it falls to -2.3.
- **Daily marks from the day it's plugged in.** Hours that were never seen count as average ones. With a busy door, two weeks of marking 07:00 to 22:00 as 0 give 8.8 °C in the next period, and marking 22:00 to 07:00 gives -0.4.
- **A clock that misreads in a period also stops the cooling.** One far-future reading an hour takes food to 7.6 °C, and one every four minutes to 18.2, with the compressor all but never on.
- **A clock that stops** an hour before a period is believed, so the lamp works in the period.
- **A thermometer that fails for one tick every two hours** keeps it from ever learning. In a 33 °C kitchen, food reaches 12.4 °C in a period two weeks on.

README.md names these, and they behave as it says:
- **The buzzer is silent in a period, and with a dead clock,** even for a door that's open for eight hours. That's the open question in NOTES.md, and bug 1 adds to what it costs.
- **Ice that isn't cleared.** Eight hours open, ending ten hours before a period, gives 12 °C. With an outage right after the opening, in a 33 °C kitchen, a period 60 hours later gives 14.2 °C, and one 108 hours later gives -11.7.
- **Cooling that's missing.** Four hours off in a period gives 7.6 °C. A dead clock with outages three hours apart gives 11.5. A busy family's guests in a 33 °C kitchen give 10 to 12, by the time zone.
- **The default schedule** gives -3.8 °C in a 12 °C kitchen, and 14.3 in a 33 °C one.
- **Losing the dates.** When they run out, the lamp works on the Sabbath with no warning. After a cut save, one damaged byte loses them all.

## 2027-01-09, a second look
Two more bugs, both against README.md's promise for a door that's left open. The code is the same as above, so bugs 1 to 3 still stand. The cases are set up as above, with the door used at meals, a 22 °C kitchen, and 14 days before a 25-hour period, unless they say otherwise.

**What was tried,** in about 20,000 simulated homes, where the first review hadn't looked. The search ticked every ten seconds, and the figures below are from a tick every second.
- The freezer's food, weaker and stronger compressors, several openings in a row, weekly shopping, hot food, and a warm start with an opening or an outage.
- One period's effect on the next, after an outage in it or the default schedule.
- Changed targets, months unplugged, an earlier version's memory, a worn byte, a stuck thermometer, and counters that wrap often.
- README.md's promise for one-minute outages, in 6,000 drawn homes, and for one long opening, in over 2,000. With working thermometers, both held.

### Bug 4. Shutting the door once an hour while cleaning spoils or freezes the food days later
**Input.** From 09:00 on one ordinary day, open the door for the first 55 minutes of each hour, for six or eight hours, as a family might when it cleans for Passover.

**Right answer.** 1 to 5.5 °C. The door was open for under 12 hours and shut at least 47 hours before, as README.md asks, and rule 6 has no limit for this. Leaving it open for the whole six or eight hours, with no breaks, gives 2.7 to 3.7 °C in every row. NOTES.md does say that only an opening of over an hour is owed defrosts, but not that the food suffers.

**What it did.** In the worst row, the freezer's food thawed too, and reached 2.2 °C.

| On | For | Food in a 22 °C kitchen | In a 33 °C one |
|-|-|-|-|
| Wednesday, two days before | 6 hours | 3.2 to 7.3 | 3.2 to 9.2 |
| Wednesday, two days before | 8 hours | 3.0 to 9.6 | 5.4 to 13.4 |
| The Friday before | 6 hours | 1.1 to 3.4 | 0.3 to 3.1 |
| The Friday before | 8 hours | -3.0 to 3.3 | -5.8 to 3.1 |

### Bug 5. With a failed thermometer, a door that shut 36 hours before still spoils the food
**Input.** The thermometers fail for good seven days before the period, once it has learned. The door is open for 8 or 12 hours, and shuts 36 hours before the period.

**Right answer.** 1 to 5.5 °C, by the same promise, which makes no exception for a thermometer. Either fault alone gives 3.0 to 3.7. This takes two faults, so you may prefer to narrow the promise. But `Status` doesn't report a failed thermometer, so a family can have one for months.

**What it did.** Food reached 7.6 °C after 8 hours, and 12.6 after 12. In a 33 °C kitchen, it reached 8.0 and 14.6.

### More gaps for the owner to decide
README.md doesn't give the harm in any of these.
- **A refrigerator that was unplugged for months goes by the old season.** Used in a 12 °C room, and plugged in again at 33 three days before a period, it lets food reach 13.8 °C. From 26 to 16, food falls to -3.0. A blank memory gives 2.6 to 3.7 in both. Four days are enough.
- **Outages that cover both defrosts ice it up, even with a good clock.** With 20 minutes off at 11:30 and 23:30 UTC for six weeks, food reaches 8.9 °C and the freezer 3.9. In a 33 °C kitchen, that's 18.7 and 13.4. README.md's figure is for one week.
- **A very busy door ices it up too.** With 20 seconds every three minutes from 07:00 to 22:00 for eight weeks, food reaches 11.8 °C. The same hours eight hours later give 4.5.
- **One worn byte in either copy stops every later save of that record,** though the other copy is sound. It's reported, but new dates are lost at the next outage. If it's in the schedule, and the kitchen then goes from 22 to 30 °C, a one-minute outage in a period gives 9.0 °C.
- **Each wrap of the uptime restarts the rest.** A 32-bit count of microseconds wraps every 72 minutes. With a 15-minute rest in a 33 °C kitchen, that takes a 73-hour period from 4.2 to 6.4 °C. With a 16-bit count of milliseconds, the compressor never starts.
- **A thermometer that sticks at a plausible value is learned from.** With the fridge's stuck at 6 °C for three days, and mended a day before the period, food falls to -0.7 °C.
- **A new target takes about four days to reach the schedule.** Going from 7 to 3 °C two days before a period gives 6.8 °C.
- **Warmth at the freeze isn't made up.** An hour's opening that ends an hour before the period gives 7.5 °C, or 12.3 in a 33 °C kitchen.
- **An unmarked trip spoils the period after it.** A busy family that's back a day before, from ten days away, gets 8.3 °C.
- **A mark multiplies the weekly shopping too.** With 20 one-minute openings each Thursday, guests marked 3 for 73 hours give 0.2 °C, or -1.5 in a 33 °C kitchen.
- **Marks are unsafe just after an upgrade.** A busy family's guests, marked 3 for 73 hours, get 12.0 °C if it was an hour before the period. If it was five hours before, and the family's hours are seven earlier, they get -4.7 to 7.3. The earlier memory was made by rewriting a current one in the old layout.
