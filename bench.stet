// A driver wired to simulated hardware and clocks, for tests and demos.
//
// The driver's claims to use no heap are here. On its own methods, they would bind its users'
// providers too.

pub module

import ./board { Memory, Relays, Sensors }
import ./sabbath { Calendar, Driver, NotSaved, Settings, Status }
import ./simulator { Eeprom, Refrigerator }

pub data Bench {
  refrigerator: Refrigerator,
  memory: Eeprom,
  driver: Driver,
  now: Moment,
  is_clock_set: Bool = true,
  uptime: Duration = 0s,
}

// Plugs in a refrigerator whose memory is blank.
pub fn Bench.new(
  now: Moment,
  refrigerator: Refrigerator = Refrigerator {},
  settings: Settings = Settings {},
) -> Bench {
  var memory = Eeprom {}
  driver = with Memory = edit memory { Driver.start(settings) }
  Bench { refrigerator, memory, driver, now }
}

pub fn Bench.set_calendar(edit self, calendar: Calendar) fails NotSaved {
  claim never allocates

  with Memory = edit @memory { @driver.set_calendar(calendar) }
}

// Ticks the driver, and then lets `length` pass.
pub fn Bench.step(edit self, length: Duration = 1s) -> Status {
  claim never allocates

  now = if @is_clock_set { some(@now) } else { none }
  status = with Relays, Sensors = edit @refrigerator, Memory = edit @memory {
    @driver.tick(@uptime, now)
  }

  @refrigerator.wait(length)
  @now += length
  @uptime += length
  status
}

// Cuts the power, and starts a new driver once `length` has passed.
pub fn Bench.outage(edit self, length: Duration) {
  claim never allocates

  @refrigerator.lose_power()
  @refrigerator.wait(length)
  @now += length
  @uptime = 0s
  @driver = with Memory = edit @memory { Driver.start(@driver.settings) }
}
