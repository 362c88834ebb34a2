// The last seven days' samples, and which of them to learn from. An outage loses them.

must only panic explicitly

import ./window { Need, Sample, steady, windows_per_day }

pub const windows_kept = 7 * windows_per_day

pub type Samples { slots: [Sample; windows_kept], pub readonly size: Size }
  where size <= windows_kept

pub fn Samples.new() -> Samples {
  need = Need { compressor_share: 0.0, damper_share: 0.0, door_minutes: 0.0 }
  Samples { slots: [Sample { need, heater_share: 0.0, warming: steady }; windows_kept], size: 0 }
}

// The newest comes first.
pub fn Samples.list(self) -> [Sample] { @slots[..@size] }

pub fn Samples.add(edit self, sample: Sample) {
  @slots.copy_items(0, 1, windows_kept - 1)
  @slots[0] = sample
  if @size < windows_kept { @size += 1 }
}

// Leaves out the windows in which the door was left ajar, and the day after them.
pub fn Samples.usual(self) -> Samples {
  claim result.size <= @size

  var usual = copy self
  usual.retain(sample => sample.has_usual_door())

  // If that would leave less than a day, long openings are this family's habit.
  if usual.list().count(sample => not sample.is_recovering) >= windows_per_day {
    usual.retain(sample => not sample.is_recovering)
  }

  usual
}

fn Samples.retain(edit self, is_wanted: fn(Sample) -> Bool) {
  claim @size <= old @size

  var kept = 0
  for index in 0..@size {
    if not is_wanted(@slots[index]) { continue }
    @slots[kept] = @slots[index]
    kept += 1
  }

  @size = kept
}

pub fn mean_door_minutes(samples: [Sample]) -> F64 {
  samples.sum(sample => sample.need.door_minutes) / F64(samples.size)
}
