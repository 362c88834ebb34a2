import ./calendar { Calendar }

fn minutes(start: Int, end: Int) -> Period {
  Period { start_minute: u32(start), end_minute: u32(end) }
}

fn hours(start: Int, end: Int) -> Period { minutes(60 * start, 60 * end) }

test "the mark added last holds, 1 clears, and marks that touch with the same use become one" {
  var calendar = Calendar()
  calendar.mark(hours(10, 20), 3)
  calendar.mark(hours(12, 14), 0)
  calendar.mark(hours(13, 16), 1)
  expect calendar.marks() == [
    Mark { stretch: hours(10, 12), door_use: 3 },
    Mark { stretch: hours(12, 13), door_use: 0 },
    Mark { stretch: hours(16, 20), door_use: 3 },
  ]

  calendar.mark(hours(12, 16), 3)
  expect calendar.marks() == [Mark { stretch: hours(10, 20), door_use: 3 }]
}

test "a use other than 0 to 3 is refused" {
  var calendar = Calendar()
  expect calendar.mark(hours(10, 20), each(4, -1, 256)) fails :no_such_use
  expect calendar == Calendar()
}

test "with 32 marks, a 33rd is refused and so is a split, but one can be lengthened" {
  var calendar = Calendar()
  for i in 0..32 { calendar.mark(hours(10 * i, 10 * i + 5), 2) }
  full = calendar
  expect calendar.mark(hours(6, 9), 2) fails :too_many_marks
  expect calendar.mark(hours(12, 13), 1) fails :too_many_marks
  expect calendar == full

  calendar.mark(hours(15, 17), 2)
  expect calendar.marks().size == 32 and calendar.marks()[1].stretch == hours(10, 17)
}

type Start = Int where 0 <= it < 90
type Length = Int where 1 <= it <= 8

// The marks that a use for each minute amounts to.
fn marks_of(minute_uses: [DoorUse]) -> List<Mark> {
  var marks = List<Mark>(), start = 0
  for run in minute_uses.chunks_by(door_use => door_use) {
    if run[0] != 1 {
      marks.push(Mark { stretch: minutes(start, start + run.size), door_use: run[0] })
    }

    start += run.size
  }

  marks
}

test "marks agree with a use for each minute, and they and the periods leave each other alone" (
  is_crowded: Bool,
  changes: [(Start, Length, DoorUse?)],
) {
  var calendar = Calendar(), unmarked = Calendar(), minute_uses: [DoorUse; 100] = [1; 100]
  if is_crowded {
    for i in 0..31 {
      calendar.mark(minutes(3 * i, 3 * i + 3), i % 2 * 2)
      minute_uses[3 * i..3 * i + 3].fill(i % 2 * 2)
    }
  }

  for (start, length, change) in changes {
    stretch = minutes(start, start + length)
    if change is some(door_use) {
      var changed = copy minute_uses
      changed[start..start + length].fill(door_use)
      if marks_of(changed).size > 32 {
        expect calendar.mark(stretch, door_use) fails :too_many_marks
      } else {
        calendar.mark(stretch, door_use)
        minute_uses = changed
      }
    } else {
      calendar.add(stretch)
      unmarked.add(stretch)
    }

    expect calendar.marks() == marks_of(minute_uses) and calendar.periods() == unmarked.periods()
  }

  for minute, door_use in minute_uses {
    start = Moment.epoch() + minute * 1m
    expect calendar.use_at(start) == door_use and calendar.use_at(start + 1m - 1us) == door_use
  }
}
