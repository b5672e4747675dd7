// Lets a test draw a supply as text, with a letter for each cycle.
import ./supply { Centihertz, Cycle, Decivolts, Pace, Quarter, Reading }

// "=" is healthy, "s" sags to 60%, "." is dead, "~" runs at 47 Hz, "2" has lost L2, and "d" has
// lost L1 and L3. "S" turns the start signal on or off, and "X" moves the switch. They take no
// time. "|" is a whole healthy second.
pub fn sketch(letters: Str) -> List<Quarter> {
  var quarters = List<Quarter>()
  var is_start_on = false, is_on_generator = false
  for letter in letters.replace("|", "=".repeat(50)).bytes {
    match letter {
      'S' => is_start_on = not is_start_on
      'X' => is_on_generator = not is_on_generator
      else => quarters.grow_by(4, Quarter { ..quarter_for(letter), is_start_on, is_on_generator })
    }
  }

  quarters
}

// The readings of a sketch that has no signals.
pub fn sketch_cycles(letters: Str) -> List<Cycle> { letters.bytes.map(cycle_for) }

fn quarter_for(letter: u8) -> Quarter {
  Cycle { l1, l2, l3 } = cycle_for(letter)
  Quarter {
    l1: l1.strength,
    l2: l2.strength,
    l3: l3.strength,
    pace: Pace(cycle_for(letter).frequency()),
  }
}

fn cycle_for(letter: u8) -> Cycle {
  match letter {
    '=' => cycle(2300, 2300, 2300)
    's' => cycle(1380, 1380, 1380)
    '.' => cycle(0, 0, 0)
    '~' => cycle(2300, 2300, 2300, frequency: 4700)
    '2' => cycle(2300, 0, 2300)
    'd' => cycle(0, 2300, 0)
    else => panic("that isn't a sketch's letter")
  }
}

fn cycle(l1: Decivolts, l2: Decivolts, l3: Decivolts, frequency: Centihertz = 5000) -> Cycle {
  Cycle { l1: Reading(l1, frequency), l2: Reading(l2, frequency), l3: Reading(l3, frequency) }
}
