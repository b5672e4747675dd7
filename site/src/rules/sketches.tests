// Lets a test draw a supply as text, with a letter for each cycle.
import ./supply { Centihertz, Cycle, Decivolts, Reading }

// "=" is healthy, "s" sags to 60%, "." is dead, "~" runs at 47 Hz, "2" has lost L2, and "d" has
// lost L1 and L3. "S" turns the start signal on or off, and "X" moves the switch. They take no
// time. "|" is a whole healthy second.
pub fn sketch(letters: Str) -> List<Cycle> {
  var cycles = List<Cycle>()
  var is_start_on = false, is_on_generator = false
  for letter in letters.replace("|", "=".repeat(50)).bytes {
    match letter {
      'S' => is_start_on = not is_start_on
      'X' => is_on_generator = not is_on_generator
      else => cycles.push(Cycle { ..cycle_for(letter), is_start_on, is_on_generator })
    }
  }

  cycles
}

fn cycle_for(letter: u8) -> Cycle {
  match letter {
    '=' => cycle(2300, 2300, 2300)
    's' => cycle(1380, 1380, 1380)
    '.' => cycle(0, 0, 0)
    '~' => cycle(2300, 2300, 2300, frequency: 4700)
    '2' => cycle(2300, 0, 2300)
    'd' => cycle(0, 2300, 0)
    else => panic("that isn't a sketch's letter")
  }
}

pub fn cycle(l1: Decivolts, l2: Decivolts, l3: Decivolts, frequency: Centihertz = 5000) -> Cycle {
  Cycle { l1: Reading(l1, frequency), l2: Reading(l2, frequency), l3: Reading(l3, frequency) }
}
