const cool = Outputs { compressor: true }
const heat = Outputs { heater: true }
const off = Outputs {}

// Asks for `wanted` each second from `from` on, and returns the uptime at which it's granted.
fn Interlock.wait_for(edit self, wanted: Outputs, from: Duration) -> Duration {
  var uptime = from
  while true {
    allowed = @allow(wanted, uptime)
    if allowed == wanted { break }
    expect allowed == off
    uptime += 1s
  }

  uptime
}

test "the compressor rests in full after power comes on" (boot_time: u16) {
  var interlock = Interlock(5m)
  first_tick = Int(boot_time) * 1s
  expect interlock.wait_for(cool, first_tick) == first_tick + 5m + 1s
}

test "the compressor rests between runs" {
  var interlock = Interlock(5m)
  _ = interlock.wait_for(cool, 0s)
  expect interlock.allow(cool, 1h) == cool
  expect interlock.allow(off, 2h) == off
  expect interlock.wait_for(cool, 2h + 1s) == 2h + 5m + 1s
}

test "the heater and the compressor each wait for the other to be off" {
  var interlock = Interlock(5m)
  _ = interlock.wait_for(cool, 0s)
  expect interlock.wait_for(heat, 1h) == 1h + 11s
  expect interlock.allow(Outputs { compressor: true, heater: true }, 2h) == heat
  expect interlock.wait_for(cool, 3h) == 3h + 11s
}

test "an uptime counter that wraps neither shortens the rest nor stalls the compressor" {
  var interlock = Interlock(5m)
  _ = interlock.wait_for(cool, 1000h)
  _ = interlock.allow(off, 1001h)
  _ = interlock.allow(off, 1001h + 1s)
  expect interlock.wait_for(cool, 0s) == 5m
}

test "the damper, the lamp and the buzzer are never held back" (wanted: Outputs) {
  var interlock = Interlock(5m)
  expect interlock.allow(wanted, 0s)
    == Outputs { damper: wanted.damper, lamp: wanted.lamp, buzzer: wanted.buzzer }
}
