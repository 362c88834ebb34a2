# Reviews

## 2027-01-09, after the buzzer
Three bugs, all in how cold the food stays. None was found in the buzzer, in the door's isolation, in the compressor's protection or in the saves.

**What was tried,** from a separate project that imports the package:
- The buzzer against a model written from the ticket, over 30 million ticks with drawn delays, hushes, outages, full calendars, wild clocks, uptime jumps and NaN readings. It never differed, and nothing panicked.
- A save of 120 periods and 32 marks, cut at every byte. README.md's samples.
- The food with other time zones, targets and rests, random openings, a warm start, outages of up to three days, guests every week, daily marks, long openings, and kitchens that change by the hour or the day.

The cases below use `Bench` with the default settings and a tick every second. Times are in UTC, and the first period starts on Friday 2027-01-08 at 16:27. The door's habits are those in tests/families.tests, and n times a habit is as in tests/guests_and_trips.tests. Temperatures are the fridge's food.

### Bug 1. A door left open on one Sabbath freezes or spoils the food on the next two
**Input.** Plug it in seven days before the first of three 25-hour periods, a week apart, with the door used at meals. In the first period, leave the door open from Friday 22:00 for 8 or 12 hours. Then use it as usual.

**Right answer.** 1 to 5.5 °C in the later periods. README.md promises that for a door that "was open for at most 12 hours and shut at least 36 hours before", and this one shut six days before. The harm in the first period is a named limit, but the later harm isn't, and it breaks rule 6. The same opening a day later, after the period, gives 2.7 to 3.7 °C in both.

**What it did.** This is also the opening that the buzzer can't announce.

| Open for | Kitchen | A week later, in °C | Two weeks later |
|-|-|-|-|
| 8 hours | 22 °C | -1.1 to 3.3 | 2.8 to 3.5 |
| 8 hours | 33 °C | -3.7 to 3.1 | 2.3 to 3.5 |
| 12 hours | 22 °C | 0.6 to 2.9 | -3.6 to 3.4 |
| 12 hours | 33 °C | 8.0 to 10.4 | -7.5 to 3.1 |

### Bug 2. In a kitchen that's cooler at night, a right mark freezes the milk
**Input.** The kitchen is 25 °C from 07:00 to 22:00 and 19 °C otherwise, every day. Plug it in seven days before a 73-hour period, with the door opened every half hour. Mark the period 3, and open the door three times as often in it.

**Right answer.** The milk doesn't freeze. Rule 6 covers "guests or a trip that we've marked", and no limit in README.md excuses an ordinary day's warmth. Its table has 2 to 4.5 °C for this row. A steady 22 °C kitchen gives 2.8 to 4.0, and this kitchen with no guests and no mark gives 2.8 to 3.8.

**What it did.** Food fell to -2.2 °C, or -1.4 in a 25-hour period. With 24 °C by day and 20 by night, it fell to -0.6. A trip that's marked 0 goes the other way, and reached 7.0 °C where a steady kitchen gives 3.6.

### Bug 3. Marking the nights as away, truthfully, spoils the next period's food
**Input.** A 33 °C kitchen, with the door opened every ten minutes from 07:00 to 22:00. Plug it in at 00:00 on 2026-12-18. For the 14 nights from December 25, mark 23:00 to 06:00 as 0. The door is never opened at those hours anyway. The 73-hour period isn't marked, and has the usual use.

**Right answer.** About what the same door gives with no marks, which is 2.6 to 4.2 °C. NOTES.md says that if marks leave out the same hours each day, learning allows for the door's usual use in them, and it had a whole unmarked week to see that.

**What it did.** Food reached 7.9 °C. With the family away from 21:30 to 06:30, it reached 9.2 °C in a 28 °C kitchen and 5.6 in a 22 °C one, against 4.3 and 4.0 if that isn't marked. Some other hours, such as 22:00 to 07:00, are fine.

### Gaps for the owner to decide
Each was tried, and could hurt a user. The door is used at meals in a 22 °C kitchen, unless it says otherwise.

README.md doesn't give the harm in these:
- **A change of weather in the days before a period.** The schedule goes by the last seven days. If a 30 °C kitchen drops to 22 three full days before a 25-hour period, food falls to -1.3 °C. If it rises from 22 to 30, food reaches 8.3.
- **A long mark stops all learning.** With guests marked for nine weeks, in which the kitchen goes from 22 to 30 °C, food reaches 9.1 °C in the ninth period. From 30 to 22, it falls to -2.3.
- **Daily marks from the day it's plugged in.** Hours that were never seen count as average ones. With a busy door, two weeks of marking 07:00 to 22:00 as 0 give 8.8 °C in the next period, and marking 22:00 to 07:00 gives -0.4.
- **A clock that misreads in a period also stops the cooling.** One far-future reading an hour takes food to 7.6 °C, and one every four minutes to 18.2, with the compressor all but never on.
- **A clock that stops** an hour before a period is believed, so the lamp works in the period.
- **A thermometer that fails for one tick every two hours** keeps it from ever learning. In a 33 °C kitchen, food reaches 12.4 °C in a period two weeks on.

README.md names these, and they behave as it says:
- **The buzzer is silent in a period, and with a dead clock,** even for a door that's open for eight hours. That's the open question in NOTES.md, and bug 1 adds to what it costs.
- **Ice that isn't cleared.** Eight hours open, ending ten hours before a period, gives 12 °C. With an outage right after the opening, in a 33 °C kitchen, a period 60 hours later gives 14.2 °C, and one 108 hours later gives -11.7.
- **Cooling that's missing.** Four hours off in a period gives 7.6 °C. A dead clock with outages three hours apart gives 11.5. A busy family's guests in a 33 °C kitchen give 10 to 12, by the time zone.
- **The default schedule** gives -3.8 °C in a 12 °C kitchen, and 14.3 in a 33 °C one.
- **Losing the dates.** When they run out, the lamp works on the Sabbath with no warning. After a cut save, one damaged byte loses them all.
