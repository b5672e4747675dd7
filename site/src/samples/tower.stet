// Ten weeks in an imaginary tower, whose generator has a starter battery that's wearing out.
import ../files/dates { find_stamp }
import ../files/recording { Recording }
import ../rules/limits { standard }
import ../study { Study }
import ./simulator { Passage, Supply, simulate_capture }

const healthy = Supply.mains(1.0, 1.0, 1.0)

pub fn studies() -> List<Frozen<Study>> {
  [
    study(1, "2026-10-06 09:12", cut(wait: 1480, cranking: 3620, transfer: 320, strain: 1.0)),
    study(2, "2026-10-13 14:40", distant_fault()),
    study(3, "2026-10-21 11:05", cut(wait: 1540, cranking: 3780, transfer: 300, strain: 0.9)),
    study(4, "2026-11-02 16:31", cut(wait: 1460, cranking: 4240, transfer: 340, strain: 1.05)),
    study(5, "2026-11-09 10:18", blown_fuse()),
    study(6, "2026-11-17 13:47", cut(wait: 1500, cranking: 4960, transfer: 320, strain: 0.95)),
    study(7, "2026-11-24 08:56", recloser()),
    study(8, "2026-12-03 12:22", cut(wait: 1520, cranking: 5840, transfer: 340, strain: 1.0)),
    study(9, "2026-12-03 17:09", back_to_mains()),
    study(10, "2026-12-15 15:03", cut(wait: 1480, cranking: 6900, transfer: 320, strain: 1.1)),
  ]
}

fn study(number: Int, recorded: Str, script: [Passage]) -> Frozen<Study> {
  capture = simulate_capture(script, number)
  recording = Recording {
    name: "Simulated capture {number}",
    recorded: find_stamp(recorded),
    capture,
  }

  Frozen.of(Study("sample-{number}", recording, standard))
}

fn cut(wait: Int, cranking: Int, transfer: Int, strain: F64) -> List<Passage> {
  failure: List<Passage> = [
    Passage { ms: 800, supply: healthy },
    Passage { ms: 360, supply: :mains(0.74, 0.58, 0.8) },
    Passage { ms: wait, supply: :coasting(0.74) },
    Passage { ms: cranking, supply: :dead, is_start_on: true },
  ]

  failure + changeover(transfer, strain)
}

fn changeover(transfer: Int, strain: F64) -> List<Passage> {
  [
    Passage { ms: transfer, supply: :dead, is_start_on: true, is_on_generator: true },
    Passage { ms: 3400, supply: :generator(strain), is_start_on: true, is_on_generator: true },
  ]
}

fn distant_fault() -> List<Passage> {
  [
    Passage { ms: 600, supply: healthy },
    Passage { ms: 120, supply: :mains(0.86, 0.76, 0.84) },
    Passage { ms: 1400, supply: healthy },
  ]
}

fn blown_fuse() -> List<Passage> {
  without_l2 = Supply.mains(0.98, 0.04, 0.97)
  failure: List<Passage> = [
    Passage { ms: 800, supply: healthy },
    Passage { ms: 2000, supply: without_l2 },
    Passage { ms: 4500, supply: without_l2, is_start_on: true },
  ]

  failure + changeover(320, 0.85)
}

// The utility's breaker opens on a fault, and closes again before the generator is called.
fn recloser() -> List<Passage> {
  [
    Passage { ms: 600, supply: healthy },
    Passage { ms: 80, supply: :mains(0.45, 0.5, 0.85) },
    Passage { ms: 640, supply: :coasting(0.5) },
    Passage { ms: 160, supply: :mains(0.85, 0.86, 0.85) },
    Passage { ms: 1400, supply: healthy },
  ]
}

fn back_to_mains() -> List<Passage> {
  [
    Passage { ms: 600, supply: :generator(0.0), is_start_on: true, is_on_generator: true },
    Passage { ms: 40, supply: :generator(0.0), is_start_on: true },
    Passage { ms: 60, supply: :dead, is_start_on: true },
    Passage { ms: 1400, supply: healthy, is_start_on: true },
  ]
}
