// The order of the steps within one tick. tests/extra_defrosts.tests has the rest of the rules.

const cold = Temperatures { fridge: 0.0, freezer: 0.0 }
const iced = Temperatures { fridge: 6.0, freezer: 0.0 }

// The regular defrost starts at 11:30, so an extra one may start at 13:30.
const defrost_starts = Position.at(Moment.epoch() + 13h + 30m)
const defrost_ends = defrost_starts.after(30m)

test "an extra defrost can start at the tick that first owes it" {
  var frost = each(
    Frost { ..Frost(has_run_before: false), is_period_check_due: true },
    Frost { ..Frost(has_run_before: false), open_time: 1h, was_door_open: true },
  )

  frost.advance(
    is_period: false,
    is_door_open: false,
    excess: iced,
    position: defrost_starts,
    elapsed: 1s,
  )
  expect frost.is_defrosting
}

test "an extra defrost that ends as a period is found warm counts as one of the twelve" {
  var frost = Frost { is_outage_check_due: false, owed: 1, is_defrosting: true }
  frost.is_period_check_due = true
  frost.advance(
    is_period: false,
    is_door_open: false,
    excess: iced,
    position: defrost_ends,
    elapsed: 1s,
  )
  expect frost.owed == 11
}

test "an extra defrost that ends as the door shuts makes room for another" {
  var frost = Frost { is_outage_check_due: false, owed: 12, is_defrosting: true }
  (frost.open_time, frost.was_door_open) = (1h, true)
  frost.advance(
    is_period: false,
    is_door_open: false,
    excess: cold,
    position: defrost_ends,
    elapsed: 1s,
  )
  expect frost.owed == 12
}
