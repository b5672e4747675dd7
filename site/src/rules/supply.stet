// What is known about the supply at one time. Voltages are in tenths of a volt and frequencies in
// hundredths of a hertz, so that comparisons are exact.
import ./limits { Limits }

pub const cycle_ms = 20
pub const quarter_ms = 5
pub const quarters_per_cycle = 4
pub const nominal_decivolts = 2300
pub const nominal_centihertz = 5000

// Under 10% of nominal, a wire is lost by any site's limits.
pub const dead_below = 230

// Below 20% of nominal, noise and coasting motors move the zero crossings too much to time them.
pub const too_weak_below = 460

pub type Decivolts = Int where 0 <= it <= 40_000
pub type Centihertz = Int where 2500 <= it <= 7500

pub table Wire | label: Str {
  l1           | "L1"
  l2           | "L2"
  l3           | "L3"
}

// One wire's RMS voltage and frequency over one cycle.
pub type Reading { pub readonly strength: Decivolts, pub readonly frequency: Centihertz? }
  // No Reading can exist that quotes a frequency under 46 V.
  claim @frequency is none or @strength >= 460

pub fn Reading.new(strength: Decivolts, timed: Centihertz?) -> Reading {
  claim result.strength == strength
  claim if strength >= 460 { result.frequency == timed }

  Reading { strength, frequency: if strength < too_weak_below { none } else { timed } }
}

pub fn Reading.is_too_weak(self) -> Bool { @strength < too_weak_below }

pub data Cycle { l1: Reading, l2: Reading, l3: Reading }

pub fn Cycle.on(self, wire: Wire) -> Reading {
  match wire {
    :l1 => @l1
    :l2 => @l2
    :l3 => @l3
  }
}

pub fn Cycle.weakest(self) -> Decivolts {
  claim result <= @l1.strength and result <= @l2.strength and result <= @l3.strength
  claim any wire: Wire { result == @on(wire).strength }

  min(@l1.strength, min(@l2.strength, @l3.strength))
}

pub fn Cycle.strongest(self) -> Decivolts {
  claim result >= @l1.strength and result >= @l2.strength and result >= @l3.strength
  claim any wire: Wire { result == @on(wire).strength }

  max(@l1.strength, max(@l2.strength, @l3.strength))
}

// The frequency of the strongest wire that has one.
pub fn Cycle.frequency(self) -> Centihertz? {
  claim if @l1.strength < 460 and @l2.strength < 460 and @l3.strength < 460 { result is none }
  claim (result is none) == every wire: Wire { @on(wire).frequency is none }
  claim any wire: Wire { result == @on(wire).frequency }

  clearer(clearer(@l1, @l2), @l3).frequency
}

fn clearer(first: Reading, second: Reading) -> Reading {
  if second.frequency is none { return first }
  if first.frequency is none or second.strength > first.strength { second } else { first }
}

// A frequency as it was timed, which may be too near a break to quote. So all that can be asked of
// it is whether it's steady.
pub type Pace { timed: Centihertz? }

pub fn Pace.new(timed: Centihertz?) -> Pace { Pace { timed } }

pub fn Pace.is_steady(self, limits: Limits) -> Bool {
  @timed is some(frequency) and limits.is_steady_at(frequency)
}

// The supply in the middle of a quarter of a cycle. A cycle's RMS blurs a break, and by a different
// amount on each wire, so everything that's timed is timed in these.
pub data Quarter {
  l1: Decivolts,
  l2: Decivolts,
  l3: Decivolts,
  pace: Pace = Pace(none),
  is_start_on: Bool = false,
  is_on_generator: Bool = false,
  // This quarter and the next three are between two that are under 207 V, and the waves show that
  // the supply didn't hold for all of those 20 ms. Ask `gaps.is_short_gap`, which goes by this.
  begins_short_gap: Bool = false,
}

pub fn Quarter.on(self, wire: Wire) -> Decivolts {
  match wire {
    :l1 => @l1
    :l2 => @l2
    :l3 => @l3
  }
}

// Code and claims both pick a wire with `on`, so they'd still agree if it mixed two up.
pub proof fn wires_keep_their_names(cycle: Cycle, quarter: Quarter) {
  claim cycle.on(:l1) == cycle.l1 and cycle.on(:l2) == cycle.l2 and cycle.on(:l3) == cycle.l3
  claim (quarter.on(:l1), quarter.on(:l2), quarter.on(:l3)) == (quarter.l1, quarter.l2, quarter.l3)
}

pub fn Quarter.weakest(self) -> Decivolts {
  claim result <= @l1 and result <= @l2 and result <= @l3
  claim any wire: Wire { result == @on(wire) }

  min(@l1, min(@l2, @l3))
}

pub fn Quarter.is_low(self, limits: Limits) -> Bool {
  claim result == any wire: Wire { @on(wire) < limits.low_volts * 10 }

  @weakest() < limits.low_below()
}

pub fn Quarter.is_steady(self, limits: Limits) -> Bool {
  claim result
    == (@pace.timed is some(timed)
      and limits.slowest_hertz.units <= timed <= limits.fastest_hertz.units
      and every wire: Wire { limits.low_volts * 10 <= @on(wire) <= limits.high_volts * 10 })

  @pace.is_steady(limits) and not @is_low(limits) and max(@l1, max(@l2, @l3)) <= limits.high_above()
}

// Which wires are lost.
pub type Loss = nothing | one(Wire) | two(Wire, Wire) | all_three

pub fn Loss.includes(self, wire: Wire) -> Bool {
  match self {
    :nothing => false
    :one(lost) => wire == lost
    :two(first, second) => wire == first or wire == second
    :all_three => true
  }
}

pub fn Quarter.loss(self, limits: Limits) -> Loss {
  // It names exactly the wires that are under the lost limit.
  claim every wire: Wire {
    result.includes(wire) == (@on(wire) < limits.lost_volts * 10)
  }

  claim (result == :all_three) == every wire: Wire { @on(wire) < limits.lost_volts * 10 }
  claim if result is :two(first, second) { Int(first) < Int(second) }

  least = limits.lost_below()
  loss_of(@l1 < least, @l2 < least, @l3 < least)
}

table loss_of(is_l1_lost: Bool, is_l2_lost: Bool, is_l3_lost: Bool) -> Loss {
  false | false | false => :nothing
  true  | false | false => :one(:l1)
  false | true  | false => :one(:l2)
  false | false | true  => :one(:l3)
  true  | true  | false => :two(:l1, :l2)
  true  | false | true  => :two(:l1, :l3)
  false | true  | true  => :two(:l2, :l3)
  true  | true  | true  => :all_three
}
