// Protects the compressor, whatever the thermostat or the schedule asks for.

must not panic

import ./board { Outputs }

// How long the compressor or the heater has to be off before the other starts, so that a slow relay
// can't overlap them.
pub const changeover = 10s

// A write takes effect some time after its tick has read the clock. So a relay is `just_off` until
// the next tick, whose uptime is the first that's sure to be later than the write.
//
// It starts as `unknown`, since a reset can leave a relay closed, and an outage can be brief.
pub type Relay = unknown | on | just_off | off_since(Duration)

fn Relay.seen_at(self, uptime: Duration) -> Relay {
  match self {
    :unknown | :on => self
    :just_off => :off_since(uptime)
    // If the uptime counter has wrapped, the rest starts again.
    :off_since(since) => :off_since(min(since, uptime))
  }
}

fn Relay.switched(self, is_on: Bool) -> Relay {
  if is_on { return :on }
  match self {
    :unknown | :on => :just_off
    :just_off | :off_since(_) => self
  }
}

fn Relay.has_rested(self, length: Duration, uptime: Duration) -> Bool {
  self is :off_since(since) and uptime - since >= length
}

// This is a true record of a relay that was `before`, and has just been written as `is_on`.
pub spec fn Relay.follows(self, before: Relay, is_on: Bool, uptime: Duration) -> Bool {
  match self {
    :unknown => false
    :on => is_on
    :just_off => not is_on and before is :unknown | :on
    :off_since(since) => not is_on and match before {
      :unknown | :on => false
      :just_off => since == uptime
      :off_since(earlier) => since == min(earlier, uptime)
    }
  }
}

pub spec fn Relay.is_off_for(self, length: Duration, uptime: Duration) -> Bool {
  self is :off_since(since) and uptime - since >= length
}

pub type Interlock {
  pub readonly minimum_rest: Duration,
  pub readonly compressor: Relay = :unknown,
  pub readonly heater: Relay = :unknown,
}
  claim not (@compressor is :on and @heater is :on)

pub fn Interlock.new(minimum_rest: Duration) -> Interlock { Interlock { minimum_rest } }

// The compressor is already on, or else has had its rest, and the heater has been off for a while.
pub spec fn Interlock.is_ready_to_cool(self, uptime: Duration) -> Bool {
  @compressor is :on
    or (@compressor.is_off_for(@minimum_rest, uptime) and @heater.is_off_for(10s, uptime))
}

pub spec fn Interlock.is_ready_to_heat(self, uptime: Duration) -> Bool {
  @heater is :on or @compressor.is_off_for(10s, uptime)
}

// Returns as much of `wanted` as is safe now, which the caller then has to write. If both the
// heater and the compressor are wanted, the heater wins.
pub fn Interlock.allow(edit self, wanted: Outputs, uptime: Duration) -> Outputs {
  claim not (result.compressor and result.heater)

  compressor = @compressor.seen_at(uptime)
  heater = @heater.seen_at(uptime)
  may_cool = compressor is :on
    or (compressor.has_rested(@minimum_rest, uptime) and heater.has_rested(changeover, uptime))
  may_heat = heater is :on or compressor.has_rested(changeover, uptime)
  allowed = Outputs {
    ..wanted,
    compressor: wanted.compressor and not wanted.heater and may_cool,
    heater: wanted.heater and may_heat,
  }

  @compressor = compressor.switched(allowed.compressor)
  @heater = heater.switched(allowed.heater)
  allowed
}
