// Makes up a capture from a script of what the building's supply does.
import math { tau }
import random
import ../rules/capture { Capture, Signal }

const rate = 1600.0
const peak_decivolts = 3253.0

// Levels are shares of 230 V.
pub type Supply =
  | mains(l1: F64, l2: F64, l3: F64)
  | coasting(from: F64)  // Nothing feeds the wires but the building's motors, as they run down.
  | dead
  | generator(strain: F64)  // It has just been given the load. A strain of 0 doesn't trouble it.

pub data Passage {
  ms: Int,
  supply: Supply,
  is_start_on: Bool = false,
  is_on_generator: Bool = false,
}

data State { levels: [F64; 3], hertz: F64 }

fn Supply.after(self, seconds: F64) -> State {
  match self {
    :mains(l1, l2, l3) => State {
      levels: [l1, l2, l3],
      hertz: 50.08 + 0.05 * (seconds * 2.0).sin(),
    }
    :coasting(from) => State {
      levels: [from * (-seconds / 0.11).exp(); 3],
      hertz: max(50.0 - 22.0 * seconds, 30.0),
    }
    :dead => State { levels: [0.0; 3], hertz: 50.0 }
    :generator(strain) => {
      // The regulator catches the voltage quickly, and the governor hunts for the speed.
      droop = 0.27 * (-seconds / 0.3).exp() * (seconds * 5.0).cos()
      slip = 7.5 * (-seconds / 0.95).exp() * (seconds * 2.7).sin()
      State { levels: [1.0 - strain * droop; 3], hertz: 50.0 - strain * slip }
    }
  }
}

pub fn simulate_capture(script: [Passage], seed: Int) -> Capture {
  var noise = random.new(seed)
  var angle = noise.float() * tau
  var l1 = List<i16>(), l2 = List<i16>(), l3 = List<i16>()
  var start = Signal {}, switch = Signal {}
  for passage in script {
    start.note(l1.size, passage.is_start_on)
    switch.note(l1.size, passage.is_on_generator)
    for i in 0..(F64(passage.ms) * rate / 1000.0).to_int_clamped() {
      state = passage.supply.after(F64(i) / rate)
      angle = (angle + tau * state.hertz / rate).floor_mod(tau)
      l1.push(sample(state.levels[0] * 1.004, angle, noise.float()))
      l2.push(sample(state.levels[1] * 0.991, angle - tau / 3.0, noise.float()))
      l3.push(sample(state.levels[2] * 1.011, angle + tau / 3.0, noise.float()))
    }
  }

  Capture { rate, l1, l2, l3, start, switch }
}

fn sample(level: F64, angle: F64, chance: F64) -> i16 {
  sine = angle.sin()

  // Offices full of power supplies flatten the top of each wave a little.
  flattened = sine * (1.045 - 0.06 * sine * sine)
  noise = (chance - 0.5) * 24.0
  i16((level * peak_decivolts * flattened + noise).to_int_clamped(-30_000, 30_000))
}
