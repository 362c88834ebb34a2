# sabbath
A refrigerator driver for households that want the door to cause no electrical response on the Sabbath and holidays. On ordinary days it's a thermostat, fits a small thermal model to what it sees, and sounds a buzzer if the door is left open. Ten minutes before each period that the family has chosen, it freezes a timed schedule of cooling and defrosting, and stops reading the door switch and the thermometers until the period ends. The schedule cools more at the hours when the family uses the door, and they can mark when they'll have guests or be away. The compressor takes one rest at the freeze, so that nothing the door caused carries over.

It makes no claim of religious approval, and doesn't work out any dates. It has only driven a simulated refrigerator. A real one still needs its own thermal fuse and watchdog.

## Try it
`stet build demo/main.stet -o tmp/demo && tmp/demo` simulates a week in two homes, with a holiday, a Sabbath and an outage.

To use the package, run `stet add PATH home/sabbath` in your project. This program prints `mode period, lamp false`:

```stet
import time

import home/sabbath { Calendar, Driver, Period }
import home/sabbath/board { Memory, Relays, Sensors }
import home/sabbath/simulator { Eeprom, Refrigerator }

fn main() {
  start = time.parse("2027-01-08T16:27:00-05:00") else panic("not a time")
  var calendar = Calendar()
  calendar.add(Period(start, start + 25h))

  var refrigerator = Refrigerator { is_open: true }, memory = Eeprom {}
  with Relays, Sensors = edit refrigerator, Memory = edit memory {
    var driver = Driver.start()  // Each time that the power comes on.
    driver.set_calendar(calendar)  // Only when the family changes the dates, since they're saved.
    status = driver.tick(uptime: 0s, now: start + 1h)  // About once a second.
    Console.print("mode {status.mode.name}, lamp {status.outputs.lamp}")
  }
}
```

For real hardware, provide the three ports in board.stet: five relays, the sensors, and 4 KB of memory. What an earlier version saved in the first 2 KB still loads, if the rest is blank. To let simulated time pass, use `Bench`, as the demo does.

| Call | What it does |
|-|-|
| `Calendar.add(period)` | Adds a period, and merges it with any that it meets. A calendar holds 120, which is what fits in the memory. |
| `Calendar.mark(stretch, use)` | Marks a stretch of time with a door use: 0 for away, or 2 or 3 for that many times the usual use, at the usual hours. It replaces any earlier marks there, and 1 clears them. It fails for any other use, or if it would leave over 32 marks. |
| `Calendar.marks()`, `Calendar.use_at(moment)` | List the marks, and give the use at any time. |
| `Driver.start(settings)` | Loads the saved dates, marks and schedule. The defaults are 3 °C, -18 °C, a five-minute rest and a two-minute delay for the buzzer. |
| `driver.set_calendar(calendar)` | Replaces the dates and the marks, and saves them together. The driver ignores the door until it has a calendar, which may be empty. |
| `driver.tick(uptime, now)` | Writes the outputs once, and returns the mode and whether learning's last save failed. `uptime` is from a counter that's never adjusted. `now` is from a battery-backed clock, or is none if that has lost the time. A time over 1,000 days before the calendar's first period counts as lost too. |
| `driver.hush()` | Turns the buzzer off for ten minutes from the next tick, or until the door is found shut. It does nothing unless the buzzer is sounding. |

Call `tick` from a timer, and never because the door moved. The saved schedule is 41 bytes, and what it's learned from is 98 more. There are two copies of each, laid out in storage.stet. Learning writes them at most once in three hours.

The buzzer comes on once the door has stood open for the whole delay, and goes off when it's shut. The delay may be from 30 seconds to 30 minutes, or `none` for no buzzer. Neither it nor a hush is saved, so pass the settings at each start.

```stet
fn power_on() -> Driver { Driver.start(Settings { buzzer_delay: 5m }) }

// Call this from the timer. The buzzer comes back in ten minutes if the door is still open.
fn on_timer(edit driver: Driver, uptime: Duration, now: Moment?, is_hush_pressed: Bool) {
  if is_hush_pressed { driver.hush() }
  _ = driver.tick(uptime, now)
}
```

To mark a visit, change the calendar that the driver has, so that its dates and other marks are kept. A mark needn't match a period, and takes effect by the next half-hour cycle, even in one.

```stet
// The guests will make for three times the usual openings.
fn expect_guests(edit driver: Driver, arrive: Moment, leave: Moment) {
  var calendar = copy driver.calendar else panic("set the dates first")
  calendar.mark(Period(arrive, leave), 3)
  driver.set_calendar(calendar)
}
```

Learning leaves out marked time, so mark a trip before it starts. A mark on the past doesn't undo what was learned. Like periods, marks stay in the calendar after they end, so clear old ones with a use of 1 to make room.

When the dates run out, days are ordinary, and the lamp works on the Sabbath. The driver gives no warning, but a program can see that coming, and remind the family:

```stet
// True if no period will be left in 30 days.
fn needs_more_dates(driver: Driver, now: Moment) -> Bool {
  calendar = driver.calendar else return true
  calendar.current_or_next(now + 30 * 24h) is none
}
```

## What's proved
These hold for the clocks that you pass in, and for the calendar that the driver has. The rules on how long something waits assume that `uptime` doesn't go backward. Nothing here says that the food stays cold: that the thermostat and a learned schedule ask for the right amount of cooling is only tested. The laws about whole runs are in proved.stet and laws/.

**The door**
- The door is ignored from the freeze, which is ten minutes before a period, until the period ends. It's also ignored while the time or the dates are unknown. At all other times, the lamp follows the door.
- While it's ignored, a tick reads no sensor, writes no memory, keeps its schedule and leaves the lamp and the buzzer off. Two copies of a driver that get the same times then make identical writes, whatever their sensors would say.
- A time over 1,000 days before the calendar's first period is treated exactly like no time.
- Openings before the freeze reach a period only through the schedule that's learned, and even one extra opening can change that. So long as two homes have the same schedule, both in use and saved, they make identical writes from the freeze until the period ends, however long the rest. They have to have had the same settings, ticks, dates, marks and outages. If the clock has lost the time, the freeze is timed by `uptime`.

**The buzzer**
- The buzzer is on exactly when the door has stood open for the whole delay and it isn't hushed. So it never sounds for a door that's shut or has been open for less than the delay, or with a delay of none. Thermometers and marks make no difference.
- The delay starts again after an outage, and after any tick that finds the door shut or ignores it. So a door that's left open in a period never sounds it until afterward.
- A hush counts only if the buzzer is sounding. It lasts for ten minutes from the next tick, or until a tick finds the door shut or the power fails.
- Whatever the delay and the hushes, a home has the same other four outputs, status and memory as one with no buzzer, if both get the same ticks, sensor readings, dates and outages. That the simulated buzzer gives off no heat is only tested.

**The schedule**
- While the door is ignored, nothing is on unless the frozen schedule asks for it. All that it asks for is on, unless that's waiting for the compressor's rest or the pause between the compressor and the heater.
- In every mode, the heater is on exactly when the schedule or an extra defrost asks for it and it isn't waiting out the pause after the compressor.
- An extra defrost runs only in ordinary mode, while one is owed, and does no cooling. No more than 12 are owed. That they're owed and taken as NOTES.md says is only tested.
- While the door is ignored and ticks are at most ten seconds apart, the compressor is held back for at most one rest and 20 seconds after the freeze, an outage or the loss of the time. From then on it keeps to the schedule at every tick, and the heater is at most 30 seconds late. The damper is never held back. This is proved for a stretch in which the dates and the marks don't change. A clock that jumps out of a period and back, even for one tick, counts as a new freeze and costs another rest.
- A pause that's too short for a rest is saved up for a later cycle. That never leaves the compressor or the damper behind what the schedule has planned since the last regular defrost. The compressor gets ahead by less than twice the rest plus a minute, or half of that with an even schedule.
- Each cycle is planned for the time of day and the use at its start, by the clock or else the uptime, and later marks or times don't change that. With no time since the power came on, or with an even schedule, every cooling cycle is planned alike.
- A higher use never plans less time for the compressor, the damper or the heater. Saving up pauses may still move a rest to a different cycle. That a higher use plans more, and by how much, is only tested.

**Marks**
- Marking a stretch gives it that use, and changes no other time and no period. Adding a period changes no mark. Marks are in order, and touch only if their uses differ.
- A use other than 0 to 3 is refused, and a refusal changes nothing. No other change is refused with 30 marks or fewer. That it's refused exactly when it would leave over 32 is only tested.
- A tick in marked time keeps the schedule and writes no memory. That learning carries on from where it was is only tested.

**The compressor**
- No write has both the compressor and the heater on.
- The compressor starts only after a whole minimum rest, counted from its last stop and from the first tick after power comes on. Between outages, it and the heater each wait ten seconds after the other stops.

**Outages.** These are about the dates and the schedule. The marks count as part of the dates, so they're kept or lost together. They assume a memory that works until the power fails, and may then leave anything in the 32-byte pages that it was writing.
- New dates and each new schedule are saved unless the power fails, and the next start loads exactly what was saved. Saving one never touches the other.
- If the power fails in a save, the next start has either the new value or the one that it would have had before, even if an earlier version saved that. That leaves out debris that happens to have a good CRC-32, which is about one chance in four billion. So if the power fails while you set the dates, check them afterward.
- Once a save has finished, no one damaged byte loses it or brings back an earlier one. A save that was cut short may leave only one good copy until the next.

**The rest**
- Adding a period adds exactly its times to a calendar, and no two periods in a calendar touch. It's refused only if the calendar is full and it meets none of them. Rounding to minutes never shortens a period.
- Every tick ends if your ports do, and the driver uses no heap.

## What's checked at run time
- Settings with a rest of over 15 minutes, a target outside -50 to 60 °C, a buzzer delay outside 30 seconds to 30 minutes or an impossible schedule panic as they're made, if the compiler hasn't already refused them.
- Each save is read back, and a failure is reported. Each load checks a CRC-32.

## What's only tested
- An uptime counter that wraps, and the saved bytes' exact layout.
- The thermostat, and the cooling with a failed thermometer.
- That once it has learned, a clock or a thermometer that comes and goes leaves the food at most 2 °C warmer than one that always works or never does.
- How the door's part of the cooling is spread over the hours, and that a day's total adds up.
- That learning goes on through outages, that its history survives a cut save, and how often it saves. That a memory from an earlier version gives the same dates, schedule and writes.
- The guesses about ice after a period or an outage, and about the kitchen's warmth. Their limits are below.
- That it learns at all, that what it learns is good, and how cold the food stays.

## Limits
**A wrong clock.** Any time from 1,000 days before the calendar's first period onward is believed, and so is every time if the calendar is empty. So a clock that resets to a recent date, or jumps ahead, still brings the lamp back in a period. And if the first period really is over 1,000 days away, the door is ignored until it's nearer.

**No buzzer in a period.** It's silent wherever the door is ignored: from ten minutes before a period until its end, and while the time or the dates are unknown. The delay then starts again, since the door may have been shut meanwhile. So a clock that drops out more often than the delay keeps it silent, and so do outages.

**A door left open for hours.** It's owed an extra defrost for each hour, and there's room for ten a day. Openings add up, less a tenth of the time between them. With working thermometers, two ordinary days before the opening and the door used at meals, food stays between 1 and 5.5 °C in the period, if the door was open for at most 12 hours and shut at least 36 hours before. That holds too if it was shut now and then in those hours. But openings of under ten minutes with long breaks are partly learned as a habit: food may reach 0.5 °C, or freeze if they're five minutes or less and the door is mostly shut. After a longer or later opening there may still be ice, since the extra defrosts stop at the freeze, an outage forgets them, and no more than 12 are owed.

| The door was open for | And shut before the period by | Kitchen | Food reached, in °C |
|-|-|-|-|
| 8 hours | 10 hours | 22 °C | 12 |
| 8 hours | 10 hours | 33 °C | 21 |
| 18 hours | 48 hours | 33 °C | 11 |
| 12 hours, on its first day | 39 hours | 33 °C | -2.5, since it had too little else to learn from |

**A door left open in a period.** That period's food is lost. Nothing senses the door then, or the ice, so the driver guesses: if the period ends with the fridge over 5 °C too warm, or the freezer over 11 °C, it's owed 12 extra defrosts. With working thermometers, a week of learning and the door used at meals, an opening of up to 12 hours then leaves food between 1 and 5.5 °C in later periods. The next has to start at least 36 hours after this one has ended and the door has shut.

The guess can be wrong. In a kitchen under 12 °C, the ice may not warm it enough to show, and later food ranges from -1 to 7 °C. A period that ends that warm for another reason, such as an outage, unmarked guests or a heat wave, gets the defrosts too. They slow its cooling down, and the next two days aren't learned from, so a change of weather reaches the schedule that much later. An outage that lasts past the period's end, or comes in the 30 hours after it, leaves ice that's learned as a habit.

**Frequent outages.** With one-minute outages at least 12 hours apart, it learns within four ordinary days and follows a change of season within fourteen. With the door used at meals, food then stays between 0.5 and 6 °C, as it does with a busy door and an outage every day. Each outage loses up to four hours of learning, so if they're under four hours apart, it learns nothing. The time on both sides of any outage counts, so others can skew the schedule: in a 33 °C kitchen, food ranged from 2 to 4.5 °C after a week with a blink every six hours, and from 1.5 to 4.5 °C after a week with an hour off twice a day, starting on the hour. At the worst times, weeks of up to an hour off twice a day give -0.5 to 6.5 °C.

It can't tell how long an outage lasted, so it guesses: if the power comes back within four hours of a regular defrost's start, it's owed one extra defrost. Cuts of under four hours twice a day then don't let ice build up, and weeks of them over both defrosts, for 20 minutes from 11:30 or an hour from 10:45, leave food between 0.5 and 6 °C. Longer cuts can still ice it up, and so can ones that cover the extra defrosts too. A blink in those hours costs a defrost that wasn't needed.

An outage right after the door was open for eight hours is much worse, since the ice stays and is then learned as a habit. In a 33 °C kitchen, food reached 14 °C in a period 60 hours later, and -12 °C in one 108 hours later.

**Too little of the door.** Until it can tell what the door costs, it uses a rule of thumb: each minute an hour that the door is open adds 15% to the compressor's time, and 40% to the damper's. That's about right for the simulated refrigerator, and may not be for another.

To tell, it needs about a day of learning with no outage or mark in it, and some hours busier than others by enough to measure a cost to within five points. In a simulated 22 °C kitchen, two openings a day for a week were enough, and one wasn't. What it has measured is saved. If the door is never opened on ordinary days, the schedule is even and marks do nothing, since there's no usual use to multiply.

**A kitchen that's cooler at night,** or warmer. Nothing senses that, and what it adds at the door's hours looks just like the door's cost. So the driver guesses: it believes a measured cost only if the damper's is from 25% to 50% and the compressor's is no more, and otherwise goes by the rule of thumb. So does a refrigerator whose door really costs more or less than that.

The schedule then cools for the kitchen's average, so the food swings with it. These are for kitchens from 3 to 33 °C that change at 07:00 and 22:00, after a week of learning, in a 73-hour period with the right mark or none. Three times the openings at every ten minutes may still reach 10 °C, as below.

| Day and night differ by up to | The door on ordinary days | Food, in °C |
|-|-|-|
| 6 °C | Every half hour | 1 to 5.5 |
| 6 °C | At meals | 0 to 5.5 |
| 6 °C | Every ten minutes | -1 to 6 |
| 10 °C | Any of those | -1 to 7 |

**A dead clock.** Each start defrosts 3½ hours later. With an outage every eight hours, food is under 7.5 °C after two weeks in a 22 °C kitchen. If outages are under 3½ hours apart, it still never defrosts, and food reaches 11 °C. It learns nothing until the clock is set, and cools evenly, ignoring marks.

**An outage in a period.** The cooling that was lost isn't made up, since a thermometer would let the door in. After four hours off, food is over 5 °C for most of a day.

**A save that was cut short.** A start doesn't repair it, so one copy of the dates may stand alone until they're next set. If that's then damaged, the driver ignores the door until it's given dates again. After the first save since an earlier version, it may go back to that version's dates instead.

## How cold the food stays
The schedule follows the family's usual hours and their marks, and can't respond to anything else. These are the extremes in the simulated fridge through a 73-hour period, to the next half degree, with the default settings and steady kitchens at 3, 22 and 33 °C. Each opening lasts 20 seconds.

| The door on ordinary days | In the period | Marked | Food, in °C |
|-|-|-|-|
| At meals (8 minutes a day) | The same | No | 2 to 4.5 |
| Every half hour from 07:00 to 22:00 (10 minutes a day) | The same | No | 2 to 4.5 |
| Every ten minutes from 07:00 to 22:00 (30 minutes a day) | The same | No | 2 to 5 |
| At meals | Kept shut | 0 | 2 to 4.5 |
| Every ten minutes | Kept shut | 0 | 1.5 to 4.5 |
| At meals | Twice as often | 2 | 2 to 4.5 |
| At meals | Three times as often | 3 | 0.5 to 5.5 |
| Every half hour | Three times as often | 3 | 2 to 4.5 |

With a 15-minute rest, the first row is 1.5 to 5.5. A door left ajar, a long outage or a heat wave during a period also warms the food.

**A wrong or missing mark can freeze the food or spoil it.** The busier the door usually is, the more it matters. If the guests cancel, change the mark.

| The door on ordinary days | In the period | Marked | Food, in °C |
|-|-|-|-|
| At meals | Kept shut | No | -1 to 4.5 |
| Every ten minutes | Kept shut | No | -8 to 4.5 |
| At meals | Every ten minutes | No | 2.5 to 10.5 |
| At meals | The same | 0 | 2.5 to 7 |
| Every ten minutes | The same | 0 | 2.5 to 12 |
| At meals | The same | 3 | -4 to 4.5 |
| Every ten minutes | The same | 3 | -8.5 to 4.5 |
| Every ten minutes | Kept shut | 3 | -18 to 4.5 |

**The compressor can't always keep up,** even with the right mark. What doesn't fit in a cycle is made up over the next three hours, and then dropped. For a family that opens the door every ten minutes, three times that is fine in a 22 °C kitchen (1.5 to 4.5 °C). In a 33 °C one, food reaches 6 °C with twice the openings, and 10 °C with three times.

After a week with no marks, marking every night as away for two weeks leaves food between 1 and 5.5 °C in the next period. Marking any other hours, for up to 16 a day, leaves it between 0.5 and 6 °C.

With the door used at meals, leaving it ajar once for up to an hour before a period doesn't freeze the food, so long as there are still two days to learn from.

**Until it has learned, the default schedule suits only a usual kitchen.** Food ranges from 3 to 6 °C in one at 22 °C, but reaches -4 °C in one at 12, and 14.5 °C in one at 33. It's even, and ignores marks, as does a schedule that an earlier version saved. So give it a calendar, and two ordinary days before the first period, or four if there are outages.
