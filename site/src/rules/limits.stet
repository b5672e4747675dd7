// The limits that a site's supply is judged by. Measuring never goes by them, so that no choice of
// limits can change a strength, a frequency or a dip.
import json { Json }

pub type Hertz = Decimal(2)

// The form shows each message beside its field.
pub type LowVolts = Int where 160 <= it <= 220, "Enter whole volts from 160 to 220."
pub type HighVolts = Int where 240 <= it <= 280, "Enter whole volts from 240 to 280."
pub type LostVolts = Int where 23 <= it <= 150, "Enter whole volts from 23 to 150."
pub type SlowHertz = Hertz where 45 <= it <= 49.5, "Enter 45 to 49.5 Hz, in hundredths."
pub type FastHertz = Hertz where 50.5 <= it <= 55, "Enter 50.5 to 55 Hz, in hundredths."
pub type ContactMs = Int where 100 <= it <= 3000 and it % 10 == 0, "Enter 100 to 3,000 ms, in tens."

pub data Limits {
  low_volts: LowVolts,
  high_volts: HighVolts,
  lost_volts: LostVolts,
  slowest_hertz: SlowHertz,
  fastest_hertz: FastHertz,
  contact_ms: ContactMs,
}

pub Limits is Json

pub const standard = Limits {
  low_volts: 207,
  high_volts: 253,
  lost_volts: 23,
  slowest_hertz: 48.75,
  fastest_hertz: 51.25,
  contact_ms: 500,
}

// The same in decivolts and centihertz, as readings are.
pub fn Limits.low_below(self) -> Int { @low_volts * 10 }

pub fn Limits.high_above(self) -> Int { @high_volts * 10 }

pub fn Limits.lost_below(self) -> Int { @lost_volts * 10 }

pub fn Limits.slowest_steady(self) -> Int { @slowest_hertz.units }

pub fn Limits.fastest_steady(self) -> Int { @fastest_hertz.units }

pub fn Limits.is_steady_at(self, centihertz: Int) -> Bool {
  @slowest_steady() <= centihertz <= @fastest_steady()
}
