// What a recorder captured: the three wires' voltages, evenly sampled, and two on/off signals.
import ./supply { Wire, cycle_ms }

// Samples a second. Under ten samples to a wave, its zero crossings can't be timed well.
pub type Rate = F64 where 500.0 <= it <= 1_000_000.0

// A signal is off until its first flip. Each flip is the index of a sample.
pub data Signal { flips: List<Size> = [] }

pub fn Signal.is_on(self, sample: Int) -> Bool { @flips_by(sample) % 2 == 1 }

// Whether it's on at `sample`, or has come on and gone off again since `earlier`.
pub fn Signal.is_on_or_pulsed(self, earlier: Int, sample: Int) -> Bool {
  @is_on(sample) or @flips_by(sample) - @flips_by(earlier) >= 2
}

fn Signal.flips_by(self, sample: Int) -> Size { @flips.partition_point(flip => flip <= sample) }

// Samples have to be noted in order.
pub fn Signal.note(edit self, sample: Size, is_on: Bool) {
  if is_on != (@flips.size % 2 == 1) { @flips.push(sample) }
}

// Each sample is the voltage from a wire to neutral at one instant, in tenths of a volt.
pub data Capture {
  rate: Rate,
  l1: List<i16>,
  l2: List<i16>,
  l3: List<i16>,
  start: Signal = Signal {},
  switch: Signal = Signal {},
} where l1.size == l2.size and l2.size == l3.size

pub fn Capture.samples(self, wire: Wire) -> [i16] {
  match wire {
    :l1 => @l1
    :l2 => @l2
    :l3 => @l3
  }
}

// The rate is worked out from rounded times, so two exports of one capture may differ in it.
pub fn Capture.is_same_as(self, other: Capture) -> Bool {
  @rate.is_near(other.rate, @rate / 100.0)
    and @l1 == other.l1
    and @l2 == other.l2
    and @l3 == other.l3
    and @start == other.start
    and @switch == other.switch
}

pub fn Capture.size(self) -> Size { @l1.size }

pub fn Capture.ms(self) -> F64 { @ms_at(@size()) }

pub fn Capture.ms_at(self, sample: Int) -> F64 { F64(sample) * 1000.0 / @rate }

// A time as a position among the samples, which may be between two of them.
pub fn Capture.position_at(self, ms: F64) -> F64 { ms * @rate / 1000.0 }

// The voltage at an instant, on the straight line between the samples on each side of it.
pub fn Capture.decivolts_at(self, wire: Wire, ms: F64) -> F64 {
  require @size() > 0

  samples = @samples(wire)
  position = @position_at(ms)
  before = position.to_int_clamped(0, samples.size - 1)
  (first, second) = (F64(samples[before]), F64(samples[min(before + 1, samples.size - 1)]))
  first + (second - first) * (position - F64(before))
}

// Only whole cycles count. The slack forgives a rate that was worked out from rounded times.
pub fn Capture.cycle_count(self) -> Size {
  (@ms() / F64(cycle_ms) + 0.01).floor().to_int_clamped(0, @size())
}
