// A refrigerator driver that ignores the door during the periods that a family chooses.

pub module

import ./calendar

pub type Period = calendar.Period
pub type InvalidPeriod = calendar.InvalidPeriod
pub type Calendar = calendar.Calendar
pub type CalendarFull = calendar.CalendarFull
