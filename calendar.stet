// The periods that the family has chosen, kept in order and merged wherever they meet, and the
// marks that say how much the door will be used.

must not panic

import ./marks { DoorUse, Mark, MarkRefused, Marks }

// As many as the saved calendar has room for. That's about two years of Sabbaths and holidays.
pub const max_periods = 120

const micros_per_minute = 60_000_000

// Whole minutes since 1970 in UTC, from `start_minute` up to but not including `end_minute`.
pub data Period { start_minute: u32, end_minute: u32 } where start_minute < end_minute

pub type InvalidPeriod = ends_too_soon | out_of_range

InvalidPeriod is Shown {
  fn text(self) -> Text {
    match self {
      :ends_too_soon => "a period has to end after it starts"
      :out_of_range => "a period has to lie between the years 1970 and 10136"
    }
  }
}

// Seconds are rounded outward, so the period is never shorter than the one that was asked for.
pub fn Period.new(start: Moment, end: Moment) -> Period fails InvalidPeriod {
  claim succeeds == (0 <= start.micros() < end.micros() <= 0xffff_ffff * 60_000_000)
  claim if succeeds {
    start - 1m < result.start() <= start and end <= result.end() < end + 1m
  }

  if end <= start { fail :ends_too_soon }
  start_minute = u32.of(start.micros().floor_div(micros_per_minute)) else fail :out_of_range
  end_minute = u32.of(end.micros().ceil_div(micros_per_minute)) else fail :out_of_range
  Period { start_minute, end_minute }
}

pub fn Period.start(self) -> Moment { Moment.from_seconds(Int(@start_minute) * 60) }

pub fn Period.end(self) -> Moment { Moment.from_seconds(Int(@end_minute) * 60) }

pub spec fn Period.includes(self, moment: Moment) -> Bool { @start() <= moment < @end() }

pub type Calendar { slots: [Period; max_periods], size: Size, marked: Marks }
  where size <= max_periods
  // The periods are in order, and no two of them touch.
  claim every later in 0..@size {
    every earlier in 0..later { @slots[earlier].end_minute < @slots[later].start_minute }
  }

  // So that calendars with the same periods are equal.
  claim every index in @size..max_periods { @slots[index] == unused }

pub Calendar is Equal

pub data CalendarFull {}

CalendarFull is Shown {
  fn text(self) -> Text { "a calendar holds at most {max_periods} separate periods" }
}

// What a slot holds while it isn't in use.
const unused = Period { start_minute: 0, end_minute: 1 }

pub fn Calendar.new() -> Calendar {
  claim result.periods().is_empty() and result.marks().is_empty()

  Calendar { slots: [unused; max_periods], size: 0, marked: Marks() }
}

pub fn Calendar.periods(self) -> [Period] { @slots[..@size] }

pub spec fn Calendar.includes(self, moment: Moment) -> Bool {
  any period in @periods() { period.includes(moment) }
}

// Adds a period, and merges it with any that it touches or overlaps.
pub fn Calendar.add(edit self, period: Period) fails CalendarFull {
  claim if succeeds {
    every moment: Moment {
      @includes(moment) == ((old self).includes(moment) or period.includes(moment))
    }
  }

  claim @marks() == (old self).marks()

  // It's refused only if the calendar is full, and there's nothing to merge it with.
  spec earlier = (old self).periods()
  claim if fails {
    earlier.size == max_periods and self == old self and every other in earlier {
      other.end_minute < period.start_minute or period.end_minute < other.start_minute
    }
  }

  // A period that comes after all the others is put at the end, if there's room.
  claim if earlier.size < max_periods
      and every other in earlier { other.end_minute < period.start_minute } {
    succeeds and @periods() == earlier + [period]
  }

  // The periods in first..after are the ones that the new one meets.
  first = @periods().partition_point(other => other.end_minute < period.start_minute)
  after = @periods().partition_point(other => other.start_minute <= period.end_minute)
  size = @size + 1 - (after - first)
  if size > max_periods { fail CalendarFull {} }

  merged = if first < after {
    Period {
      start_minute: min(period.start_minute, @slots[first].start_minute),
      end_minute: max(period.end_minute, @slots[after - 1].end_minute),
    }
  } else {
    period
  }

  var slots = [unused; max_periods]
  slots[..first].copy_from(@slots[..first])
  slots[first] = merged
  slots[first + 1..size].copy_from(@slots[after..@size])

  spec before = self
  self = Calendar { ..self, slots, size }

  // The proof needs to be told where the merged period and the later ones have gone.
  prove @periods()[first] == merged
  prove every i in after..before.size { before.periods()[i] == @periods()[i - after + first + 1] }
}

// Returns the period that's under way at `now`, or else the next one to start.
pub fn Calendar.current_or_next(self, now: Moment) -> Period? {
  claim (result is none) == every period in @periods() { period.end() <= now }
  claim if result is some(found) {
    @periods().has(found)
      and now < found.end()
      and every period in @periods() { period.end() <= now or found.start() <= period.start() }
  }

  @periods().get(@periods().partition_point(period => period.end() <= now))
}

// In order. Time that isn't listed has use 1.
pub fn Calendar.marks(self) -> [Mark] { @marked.list() }

pub fn Calendar.use_at(self, moment: Moment) -> DoorUse { @marked.use_at(moment) }

// Says how the door will be used in a stretch of time: 0 for away, or 2 or 3 for that many times
// its usual use. This replaces any earlier marks there, and 1 just clears them.
pub fn Calendar.mark(edit self, stretch: Period, door_use: Int) fails MarkRefused {
  claim @periods() == (old self).periods()
  claim if succeeds {
    every moment: Moment {
      @use_at(moment) == if stretch.includes(moment) { door_use } else { (old self).use_at(moment) }
    }
  }

  claim if 0 <= door_use <= 3 { succeeds or (old self).marks().size > 30 } else { fails }
  claim if fails { self == old self }

  @marked.set(stretch, DoorUse.of(door_use) else fail :no_such_use)
}
