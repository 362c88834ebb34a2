# sabbath
This package drives a refrigerator for households that want its door to cause no electrical response on the Sabbath and holidays. The family supplies those times, which are called periods.

On ordinary days, the driver is a thermostat. It learns how much cooling each hour needs, and sounds a buzzer if the door is left open. Ten minutes before a period comes the *freeze*. The compressor takes one rest, so that nothing the door caused carries over. A timed schedule then cools and defrosts, and no sensor is read until the period ends.

It makes no claim of religious approval, and doesn't work out any dates. It has only driven a simulated refrigerator. A real one still needs its own thermal fuse and watchdog.

## Run it
`stet build demo/main.stet -o tmp/demo && tmp/demo` simulates a week in two homes, with a holiday, a Sabbath and an outage.

To use the package, run `stet add PATH home/sabbath` in your project, where PATH is this folder. Save this as src/main.stet, and `stet run src/main.stet` prints `mode period, lamp false`:

```stet
import time

import home/sabbath { Calendar, Driver, Period }
import home/sabbath/board { Memory, Relays, Sensors }
import home/sabbath/simulator { Eeprom, Refrigerator }

fn main() {
  start = time.parse("2027-01-08T16:27:00-05:00") else panic("not a time")
  var calendar = Calendar()
  calendar.add(Period(start, start + 25h))
  calendar.mark(Period(start, start + 25h), 2)  // Guests will double the door's use.

  var refrigerator = Refrigerator { is_open: true }, memory = Eeprom {}
  with Relays, Sensors = edit refrigerator, Memory = edit memory {
    var driver = Driver.start()  // Each time that the power comes on.
    driver.set_calendar(calendar)  // Only when the family changes the dates, since they're saved.
    status = driver.tick(uptime: 0s, now: start + 1h)  // About once a second.
    Console.print("mode {status.mode.name}, lamp {status.outputs.lamp}")
  }
}
```

| Call | What it does |
|-|-|
| `Driver.start(settings)` | Loads what was saved. Settings aren't saved. They default to 3 °C, -18 °C, a five-minute rest and a two-minute `buzzer_delay`, which may be `none`. |
| `Calendar.add(period)` | Adds a period, and merges it with any that it meets. A calendar holds 120. |
| `Calendar.mark(stretch, use)` | Marks any stretch of time: 0 for away, or 2 or 3 for that many times the usual use of the door, at the usual hours. It replaces earlier marks there, and 1 clears them. A calendar holds 32, which `marks()` and `use_at(moment)` read back. |
| `driver.set_calendar(calendar)` | Replaces and saves all the dates and marks, so start from a copy of `driver.calendar` to keep them. The first calendar may be empty. Ended dates and marks stay until you remove them. A mark takes effect by the next half-hour cycle, even in a period. |
| `driver.tick(uptime, now)` | Writes the outputs once, and returns the mode and whether learning's last save failed. Call it from a timer, and never because the door moved. `uptime` is from a counter that's never adjusted. `now` is from a battery-backed clock, or is none if that has lost the time. |
| `driver.hush()` | Silences the buzzer for a while, if it's sounding. |

For real hardware, provide the three ports in board.stet: five relays, the sensors, and 4 KB of memory. The saved schedule is 41 bytes, and what it's learned from is 98 more, with two copies of each. Learning writes them at most once in three hours. What an earlier version saved in the first 2 KB still loads, if the rest is blank. To let simulated time pass, use `Bench`, as the demo does.

## Keeping the food safe
In a period, the schedule can't respond to anything, so the family has to do these things. Here and below, temperatures are the fridge's food in the simulator, during a period. A single run has a 22 °C kitchen and the door used at meals, unless it says otherwise.

1. **Set the dates, and allow two ordinary days before the first period,** or four if there are outages. Until it has learned, it uses an even schedule, which cools alike at all hours, ignores the marks and suits only a usual kitchen. It gives 3 to 6 °C in one at 22 °C, but -4 in one at 12, and 14.5 in one at 33.
2. **Mark guests and trips before they start, and change the mark if plans change.** A wrong or missing mark can freeze the food or spoil it, as the table shows. Learning leaves out marked time, but a late mark doesn't undo what was learned. A busy family that's back a day before a period, from ten unmarked days away, gets 8.3 °C.
3. **Shut the door in a period.** No buzzer sounds then, and a door that's left open loses that period's food.
4. **Finish cleaning, or any long opening, at least 36 hours before a period.** Warmth at the freeze isn't made up, so even an hour's opening that ends an hour before gives 7.5 °C, or 12.3 in a 33 °C kitchen.
5. **Check the food after a change of weather,** since the schedule goes by the last seven ordinary days. A kitchen that goes from 30 to 22 °C three days before gives -1.3 °C, and the reverse gives 8.3. A heat wave in a period warms it too.
6. **Allow four days after changing a target, or after months unplugged.** Going from 7 to 3 °C two days before gives 6.8 °C. Three days after a move from a 12 °C room to one at 33, food reaches 13.8 °C, and from 26 to 16 it falls to -3.
7. **Add dates before they run out,** or the lamp will work on the Sabbath. The driver gives no warning, but a program can ask whether `calendar.current_or_next(now + 30 * 24h)` is none.
8. **Check the food after an outage in a period.** The lost cooling isn't made up, and four hours off leave it over 5 °C for most of a day.

These are the extremes through a 73-hour period, to the next half degree, with the default settings and steady kitchens at 3, 22 and 33 °C. Each opening lasts 20 seconds. Meals make 8 minutes a day. From 07:00 to 22:00, every half hour makes 10, and every ten minutes makes 30, which is called a busy door.

| The door on ordinary days | In the period | Marked | Food, in °C |
|-|-|-|-|
| At meals | The same | No | 2 to 4.5, or 1.5 to 5.5 with a 15-minute rest |
| Every half hour | The same | No | 2 to 4.5 |
| Busy | The same | No | 2 to 5 |
| At meals | Kept shut | 0 | 2 to 4.5 |
| Busy | Kept shut | 0 | 1.5 to 4.5 |
| At meals | Twice as often | 2 | 2 to 4.5 |
| At meals | Three times as often | 3 | 0.5 to 5.5 |
| Every half hour | Three times as often | 3 | 2 to 4.5 |
| **With a wrong or missing mark** | | | |
| At meals | Kept shut | No | -1 to 4.5 |
| Busy | Kept shut | No | -8 to 4.5 |
| At meals | Busy | No | 2.5 to 10.5 |
| At meals | The same | 0 | 2.5 to 7 |
| Busy | The same | 0 | 2.5 to 12 |
| At meals | The same | 3 | -4 to 4.5 |
| Busy | The same | 3 | -8.5 to 4.5 |
| Busy | Kept shut | 3 | -18 to 4.5 |

## What's proved
These hold for the clocks that you pass in, and the calendar that the driver has. The rules about waiting assume that `uptime` doesn't go backward. The laws about whole runs are in proved.stet and laws/.

**The door**
- The door is ignored from the freeze until the period ends, and while the time or the dates are unknown. At all other times, the lamp follows it. A time over 1,000 days before the calendar's first period is treated exactly like no time.
- While it's ignored, a tick reads no sensor, writes no memory, keeps its schedule and leaves the lamp and the buzzer off. Two copies of a driver that get the same times then make identical writes, whatever their sensors would say.
- Earlier openings reach a period only through the learned schedule, which even one opening can change. Two homes with the same schedule, both in use and saved, make identical writes from the freeze until the period ends, however long the rest. They have to have had the same settings, ticks, dates, marks and outages. If the clock has lost the time, the freeze is timed by `uptime`.

**The buzzer**
- It's on exactly when the door has stood open for the whole delay and it isn't hushed, and never with a delay of none. The delay starts again after an outage, and after any tick that finds the door shut or ignores it.
- A hush counts only if the buzzer is sounding. It lasts for ten minutes from the next tick, or until a tick finds the door shut or the power fails.
- A home with a buzzer has the same other outputs, status and memory as one without, if both get the same ticks, sensor readings, dates and outages.

**The compressor and the heater**
- They're never on together. Between outages, each waits ten seconds after the other stops.
- The compressor starts only after a whole minimum rest, counted from its last stop and from the first tick after power comes on.
- Apart from its wait, the heater is on exactly when the schedule or an extra defrost asks for it. An extra defrost runs only in ordinary mode, while one is owed, and does no cooling. No more than 12 are owed.

**The schedule**
- While the door is ignored, just what the schedule asks for is on, apart from those waits. With ticks at most ten seconds apart and no change of dates or marks, the compressor is held back for at most one rest and 20 seconds after the freeze, an outage or the loss of the time. From then on it keeps to the schedule, and the heater is at most 30 seconds late. The damper is never held back. A clock that jumps out of a period and back counts as a new freeze.
- A pause that's too short for a rest is saved up for a later cycle. That never leaves the compressor or the damper behind what's been planned since the last regular defrost. The compressor gets ahead by less than twice the rest plus a minute, or half of that with an even schedule.
- Each cycle is planned for the time of day and the use at its start, by the clock or else the uptime, and later marks or times don't change that. With no time since the power came on, or with an even schedule, every cooling cycle is planned alike.
- A higher use never plans less time for the compressor, the damper or the heater, though it may move a rest to another cycle.

**The calendar**
- Adding a period adds exactly its times and changes no mark, and no two periods touch. It's refused only if the calendar is full and it meets none of them. Rounding to minutes never shortens a period.
- Marking a stretch gives it that use, and changes no other time and no period. Marks are in order, and touch only if their uses differ. A use other than 0 to 3 is refused, no other change is refused with 30 marks or fewer, and a refusal changes nothing.
- A tick in marked time keeps the schedule and writes no memory.

**Outages.** These assume a memory that works until the power fails, and may then leave anything in the 32-byte pages that it was writing. The marks are kept or lost together with the dates.
- New dates and each new schedule are saved unless the power fails, and the next start loads exactly what was saved. Saving one never touches the other.
- If the power fails in a save, the next start has either the new value or the one that it would have had before, even from an earlier version. That leaves out debris with a good CRC-32, which is about one chance in four billion.
- Once a save has finished, no one damaged byte loses it or brings back an earlier one.

Every tick ends if your ports do, and the driver uses no heap.

## What's checked at run time
Settings panic as they're made if they have a rest of over 15 minutes, a target outside -50 to 60 °C, a buzzer delay outside 30 seconds to 30 minutes, or an impossible schedule. Each save is read back, and a failure is reported. Each load checks a CRC-32.

## What's only tested
- **Nothing proves that the food stays cold.** The thermostat, the cooling with a failed thermometer and every temperature on this page are only tested.
- So is learning: that it happens, that it's good, that it carries on after marks, outages and cut saves, and how often it saves.
- So is how the door's cooling is spread over the hours, that a day's total adds up, and how much more a higher use plans.
- So is when extra defrosts are owed and taken, which NOTES.md describes.
- So are an uptime that wraps, the saved bytes' layout, the writes from an earlier version's memory, the exact limit of 32 marks, and that the simulated buzzer gives off no heat.

## Limits in everyday use
### Guests and trips
**The compressor can't always keep up,** even with the right mark. What doesn't fit in a cycle is made up over three hours, and then dropped. Three times a busy door gives 1.5 to 4.5 °C. In a 33 °C kitchen, twice gives 6 °C, and three times gives 10.

**Marks serve a better-insulated refrigerator poorly,** since its door's measured cost isn't believed. In the owner's model, whose walls leak half as much and whose door had about 80 random 20-second openings a day, a trip that was marked 0 took the food to -1.9 °C. A cost is believed only if each minute an hour of open door adds 25% to 50% to the damper's time, and no more to the compressor's. Otherwise a rule of thumb adds 40% and 15%, which suits the simulated refrigerator.

The rule of thumb also stands until the cost is measured to within five points. That takes about a day with no outage or mark, and some hours busier than others. Two openings a day for a week were enough, and one wasn't. If the door is never opened on ordinary days, the schedule is even and marks do nothing.

**A mark multiplies the weekly shopping too.** After 20 one-minute openings each Thursday, guests marked 3 for 73 hours give 0.3 °C, or -1.6 in a 33 °C kitchen.

**A long mark hides a change of season.** Nine weeks of guests give 9.1 °C if the kitchen goes from 22 to 30 °C, and -2.2 for the reverse.

**Daily marks need an unmarked week first.** Then two weeks of nights marked as away leave food between 1 and 5.5 °C, and any other hours, for up to 16 a day, between 0.5 and 6. Without that week, a busy family gets 8.8 °C by marking its days, or -1.7 by marking its nights.

### A kitchen that's cooler at night, or warmer
The schedule cools for the kitchen's average, so the food swings with it, even in an unmarked period. These are for kitchens from 3 to 33 °C that change at 07:00 and 22:00, after a week of learning, in a 73-hour period with the right mark or none. Three times a busy door may still reach 10 °C.

| Day and night differ by up to | The door on ordinary days | Food, in °C |
|-|-|-|
| 6 °C | Every half hour | 1 to 5.5 |
| 6 °C | At meals | 0 to 5.5 |
| 6 °C | Busy | -1 to 6 |
| 10 °C | Any of those | -1 to 7 |

### Ice from an open door
These promises need working thermometers, and the door otherwise used at meals.

**On ordinary days,** one opening of up to an hour doesn't freeze the food, so long as there are still two days to learn from. A longer one is owed an extra defrost for each hour, and there's room for ten a day. Openings add up, less a tenth of the time between them. After two ordinary days, the door may be open for up to 12 hours, with or without breaks, and food stays between 1 and 5.5 °C in a period at least 36 hours later. But openings of under ten minutes with long breaks are partly learned as a habit. Food may then reach 0.5 °C, or freeze if they're five minutes or less and the door is mostly shut.

A longer or later opening may leave ice, since extra defrosts stop at the freeze and an outage forgets them. So does a very busy door: 20 seconds every three minutes from 07:00 to 22:00 gives 13.6 °C after eight weeks.

| The door was open for | And shut before the period by | Kitchen | Food reached, in °C |
|-|-|-|-|
| 8 hours | 10 hours | 22 °C | 12 |
| 8 hours | 10 hours | 33 °C | 21 |
| 18 hours | 48 hours | 33 °C | 11 |
| 12 hours, on its first day | 39 hours | 33 °C | -2.5 |
| 8 hours, and then an outage | 60 hours | 33 °C | 14 |
| 8 hours, and then an outage | 108 hours | 33 °C | -12 |

**After a period,** the driver guesses that the door stood open if the fridge is over 5 °C too warm, or the freezer over 11 °C, and 12 defrosts are owed. With a week of learning, an opening of up to 12 hours then leaves food between 1 and 5.5 °C in later periods. The next has to start at least 36 hours after this one has ended and the door has shut.

In a kitchen under 12 °C the ice may not show, and later food ranges from -1 to 7 °C. A period that ends warm for another reason gets the defrosts too, which slows its cooling down and pauses learning for two days. An outage that lasts past the period's end, or comes in the 30 hours after it, leaves ice that's learned as a habit.

## Limits when something fails
### The power
With one-minute outages at least 12 hours apart, it learns within four ordinary days and follows a change of season within fourteen. Food then stays between 0.5 and 6 °C with the door used at meals, or with a busy door and an outage every day. Each outage loses up to four hours of learning, so if they're closer than that, it learns nothing.

Other outages can skew the schedule. In a 33 °C kitchen, a week with a blink every six hours gives 2 to 4.5 °C, and one with an hour off twice a day, starting on the hour, gives 1.5 to 4.5. At the worst times, weeks of up to an hour off twice a day give -0.5 to 6.5.

If the power comes back within four hours of a regular defrost's start, one extra defrost is owed, even after a blink. So cuts of under four hours twice a day don't let ice build up. Weeks of them over both defrosts, for 20 minutes from 11:30 UTC or an hour from 10:45, give 0.5 to 6 °C. Longer cuts can still ice it up, and so can ones that cover the extra defrosts too.

### A thermometer
`Status` doesn't report a failed thermometer. Once it has learned, a thermometer or a clock that comes and goes leaves the food at most 2 °C warmer than one that always works or never does. But a thermometer that fails for one tick every two hours keeps the driver from ever learning, which gives 12.4 °C in a 33 °C kitchen. If it has failed for good, a 12-hour opening gives 12.6 °C 36 hours later. One that sticks is learned from: three days at 6 °C, ending a day before, give -0.3.

### The clocks
- **A wrong time is believed,** unless it's over 1,000 days before the first period, if there is one. So a clock that stops, jumps ahead or resets to a recent date brings the lamp back in a period. If the first period really is that far off, the door is ignored until it's nearer.
- **Each reading that jumps out of a period costs a rest.** One an hour gives 7.6 °C, and one every four minutes gives 18.2.
- **With a dead clock,** it learns nothing, ignores marks and has no buzzer. Each start defrosts 3½ hours later. With an outage every eight hours, food is under 7.5 °C after two weeks. If they're under 3½ hours apart, it never defrosts, and food reaches 11 °C.
- **The buzzer stays silent** if the clock or the power drops out more often than its delay.
- **Each wrap of `uptime` starts the rest again.** With a 15-minute rest in a 33 °C kitchen, a 32-bit count of microseconds takes the food from 4.2 to 6.4 °C. With a 16-bit count of milliseconds, the compressor never starts.

### The memory
- **If the power fails while you set the dates, check them afterward.** One copy may stand alone until they're next set. If that's then damaged, the driver ignores the door until it's given dates again. After the first save since an earlier version, it may go back to that version's dates instead.
- **One worn byte can stop every later save** of the dates or the schedule, though the other copy is sound. That's reported, but the next outage brings back the old ones.
- **Marks are unsafe just after an upgrade** from a version that had none. Its schedule is even and ignores them, and the first new ones go by only the hours that have been seen since.
