# Notes

## Open questions about the spec
- **Do door openings before a period count?** The driver learns from ordinary days, so Thursday's door use has to shape Saturday's schedule. "Two runs differing only in door openings" is taken to mean openings from the moment that the schedule is frozen until the period ends.
- **What if the driver can't tell whether it's in a period?** With no time of day or no saved dates, it ignores the door and runs the schedule until it has both. A new refrigerator starts this way, because blank memory looks just like memory that can't be read.
- **Should it make up for cooling lost in an outage?** It doesn't. A thermometer would let the door in, and the schedule is frozen. So after a long outage in a period, the food cools slowly until the period ends.

## Rules that must always hold
1. During a period that we chose, opening the door changes nothing that the driver does.
2. The compressor always gets its minimum rest, even after an outage.
3. The compressor never runs with the defrost heater.
4. Periods that touch or overlap become one, with no gap, and no chosen minute is lost.
5. An outage, even in the middle of a save, loses neither our dates nor the schedule.
6. Our food stays cold through a period, and the milk doesn't freeze.
