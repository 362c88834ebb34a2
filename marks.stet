// The stretches of time in which the family expects to use the door more than usual, or not at all.

must not panic

import ./calendar { Period }

pub const max_marks = 32

// How many times its usual use the door gets. It's 0 while the family is away.
pub type DoorUse = Int where 0 <= it <= 3

pub const usual_use = 1

pub data Mark { stretch: Period, door_use: DoorUse } where door_use != usual_use

pub type Marks { slots: [Mark; max_marks], size: Size } where size <= max_marks
  claim every later in 0..@size {
    every earlier in 0..later { @slots[earlier].comes_before(@slots[later]) }
  }

  // So that the same marks are equal.
  claim every index in @size..max_marks { @slots[index] == unused }

pub Marks is Equal

// They're in order, and only touch if their uses differ.
pub spec fn Mark.comes_before(self, next: Mark) -> Bool {
  @stretch.end_minute < next.stretch.start_minute
    or (@stretch.end_minute == next.stretch.start_minute and @door_use != next.door_use)
}

pub type MarkRefused = no_such_use | too_many_marks

MarkRefused is Shown {
  fn text(self) -> Text {
    match self {
      :no_such_use => "a door use has to be 0, 1, 2 or 3"
      :too_many_marks => "a calendar holds at most {max_marks} separate marks"
    }
  }
}

// What a slot holds while it isn't in use.
const unused = Mark { stretch: Period { start_minute: 0, end_minute: 1 }, door_use: 0 }

pub fn Marks.new() -> Marks {
  claim result.list().is_empty()

  Marks { slots: [unused; max_marks], size: 0 }
}

pub fn Marks.list(self) -> [Mark] { @slots[..@size] }

pub fn Marks.use_at(self, moment: Moment) -> DoorUse {
  claim every mark in @list() {
    if mark.stretch.includes(moment) { result == mark.door_use }
  }

  claim result == 1 or any mark in @list() { mark.stretch.includes(moment) }

  @list().first_where(mark => mark.stretch.start() <= moment < mark.stretch.end())?.door_use
    else usual_use
}

// Gives a stretch this use, in place of whatever it had.
pub fn Marks.set(edit self, stretch: Period, door_use: DoorUse) fails MarkRefused {
  claim if succeeds {
    every moment: Moment {
      @use_at(moment) == if stretch.includes(moment) { door_use } else { (old self).use_at(moment) }
    }
  }

  // A change adds at most two marks, so it's never refused with 30 or fewer.
  spec earlier = (old self).list()
  claim if fails { earlier.size > 30 and self == old self }

  // A mark that comes after all the others is put at the end, if there's room.
  claim if door_use != 1
      and earlier.size < max_marks
      and every other in earlier { other.comes_before(Mark { stretch, door_use }) } {
    succeeds and @list() == earlier + [Mark { stretch, door_use }]
  }

  // The marks in first..after are the ones that the stretch touches or overlaps.
  first = @list().partition_point(other => other.stretch.end_minute < stretch.start_minute)
  after = @list().partition_point(other => other.stretch.start_minute <= stretch.end_minute)

  // What sticks out at either end is kept, or joins the stretch if it has the same use.
  var joined = stretch, head: Mark? = none, tail: Mark? = none
  if first < after and @slots[first].stretch.start_minute < stretch.start_minute {
    mark = @slots[first]
    if mark.door_use == door_use {
      joined.start_minute = mark.stretch.start_minute
    } else {
      head = Mark { ..mark, stretch: Period { ..mark.stretch, end_minute: stretch.start_minute } }
    }
  }

  if first < after and @slots[after - 1].stretch.end_minute > stretch.end_minute {
    mark = @slots[after - 1]
    if mark.door_use == door_use {
      joined.end_minute = mark.stretch.end_minute
    } else {
      tail = Mark { ..mark, stretch: Period { ..mark.stretch, start_minute: stretch.end_minute } }
    }
  }

  middle = first + Int(head is not none)
  rest = middle + Int(door_use != usual_use) + Int(tail is not none)
  size = rest + @size - after
  if size > max_marks { fail :too_many_marks }

  var slots = [unused; max_marks]
  slots[..first].copy_from(@slots[..first])
  if head is some(mark) { slots[first] = mark }
  if door_use != usual_use { slots[middle] = Mark { stretch: joined, door_use } }
  if tail is some(mark) { slots[rest - 1] = mark }
  slots[rest..size].copy_from(@slots[after..@size])

  spec before = self
  self = Marks { slots, size }

  // The proof needs to be told where each mark has gone.
  prove every i in 0..first { before.list()[i] == @list()[i] }
  prove every i in after..before.size { before.list()[i] == @list()[i - after + rest] }
  prove if head is some(mark) { @list()[first] == mark }
  prove if door_use != 1 { @list()[middle] == Mark { stretch: joined, door_use } }
  prove if tail is some(mark) { @list()[rest - 1] == mark }

  prove every moment: Moment {
    if not stretch.includes(moment) and before.use_at(moment) != 1 {
      @use_at(moment) == before.use_at(moment)
    }
  }
}
