// Reads and writes a capture as CSV. README.md describes the format.
import csv
import ../rules/capture { Capture, Rate, Signal }
import ./dates { recorded_at }
import ./labels { letters_and_digits }
import ./recording { Recording }

// Why a file can't be used, in a sentence for the technician.
pub data Unreadable { reason: Text }

const fewest_cycles = 5
const too_short = Unreadable { reason: "It's shorter than five cycles." }

// The spellings are as `letters_and_digits` gives them.
table Column | heading: Str | spellings: Str {
  time       | "time"       | "time t times ts seconds timems tms ms"
  l1         | "L1"         | "l1 l1v v1 v1v u1 va vav vl1 l1n red"
  l2         | "L2"         | "l2 l2v v2 v2v u2 vb vbv vl2 l2n yellow"
  l3         | "L3"         | "l3 l3v v3 v3v u3 vc vcv vl3 l3n blue"
  start      | "start"      | "start genstart generatorstart startsignal"
  switch     | "switch"     | "switch switchsignal transfer ats"
}

// Where each Column is among a row's cells, and the unit of its times.
data Layout { positions: List<Size>, width: Size, seconds_per_unit: F64 }

pub fn read(file_name: Str, text: Str) -> Recording fails Unreadable {
  (notes, body) = split_notes(text.strip_prefix("\u{feff}") else text)
  capture = read_capture(body, lines_before: notes.size) catch csv.ParseError(error) {
    fail Unreadable { reason: "Line {error.line + notes.size} isn't valid CSV." }
  }

  Recording {
    name: file_name.strip_suffix(".csv") else file_name,
    recorded: recorded_at(notes, file_name),
    capture,
  }
}

// The lines at the top that begin with "#" are notes.
fn split_notes(text: Str) -> (List<Str>, Str) {
  var notes = List<Str>(), rest = text
  while rest.starts_with("#") {
    (note, after) = rest.cut('\n')
    notes.push(note)
    rest = after else ""
  }

  (notes, rest)
}

fn read_capture(body: Str, lines_before: Int) -> Capture {
  var reader = csv.reader(body, csv.guess_separator(body))
  if not reader.next() { fail Unreadable { reason: "It's empty." } }
  layout = layout_of(reader.row)

  var clock = Timekeeper {}
  var l1 = List<i16>(), l2 = List<i16>(), l3 = List<i16>()
  var start = Signal {}, switch = Signal {}
  while reader.next() {
    row = Row { cells: reader.row, layout, line: reader.line + lines_before }
    if row.cells.all(cell => cell.is_blank()) { continue }
    clock.note(row.number(:time) * layout.seconds_per_unit, row.line)
    start.note(l1.size, row.signal(:start))
    switch.note(l1.size, row.signal(:switch))
    l1.push(row.decivolts(:l1))
    l2.push(row.decivolts(:l2))
    l3.push(row.decivolts(:l3))
  }

  capture = Capture { rate: clock.rate(), l1, l2, l3, start, switch }
  if capture.cycle_count() < fewest_cycles { fail too_short }
  capture
}

fn layout_of(headings: [Text]) -> Layout {
  keys = headings.map(heading => letters_and_digits(heading))
  var positions = List<Size>()
  for column in Column.all {
    spellings = column.spellings.split(' ').list()
    position = keys.find_where(key => spellings.has(key)) else fail Unreadable {
      reason: "It has no \"{column.heading}\" column. It needs time, L1, L2, L3, start and switch.",
    }

    if keys.find_last_where(key => spellings.has(key)) is some(other) and other != position {
      both = "\"{headings[position].first_bytes(20)}\" and \"{headings[other].first_bytes(20)}\""
      fail Unreadable {
        reason: "Both {both} could be its {column.heading} column. Rename or remove one.",
      }
    }

    positions.push(position)
  }

  is_in_ms = keys[positions[Int(Column.time)]].ends_with("ms")
  Layout { positions, width: headings.size, seconds_per_unit: if is_in_ms { 0.001 } else { 1.0 } }
}

type Row { cells: [Text], layout: read Layout, line: Int }

fn Row.cell(self, column: Column) -> Str {
  // With a cell too many or too few, the rest may be under the wrong headings.
  if @cells.size != @layout.width {
    fail Unreadable {
      reason: "Line {@line} has {@cells.size.with_noun("value", "values")}, and not {@layout.width}.",
    }
  }

  @cells[@layout.positions[Int(column)]].trim()
}

fn Row.complaint(self, column: Column, expected: Str) -> Unreadable {
  found = @cell(column).first_bytes(20)
  Unreadable { reason: "On line {@line}, {column.heading} is \"{found}\", which isn't {expected}." }
}

fn Row.number(self, column: Column) -> F64 {
  cell = @cell(column)
  cell.to_float() else cell.replace(",", ".").to_float() else fail @complaint(column, "a number")
}

fn Row.decivolts(self, column: Column) -> i16 {
  tenths = (@number(column) * 10.0).round().to_int(-30_000, 30_000)
    else fail @complaint(column, "within ±3,000 V")
  i16(tenths)
}

fn Row.signal(self, column: Column) -> Bool {
  if @cell(column).to_bool() is some(is_on) { return is_on }
  level = @number(column)
  if level != 0.0 and level != 1.0 { fail @complaint(column, "0 or 1") }
  level == 1.0
}

// Gathers the rows' times, to work out the rate. Every duration on the page rests on that, so a
// capture that has lost rows or changed its rate is refused.
type Timekeeper { seconds: List<F64> = [], lines: List<Int> = [] }

fn Timekeeper.note(edit self, seconds: F64, line: Int) {
  if @seconds.last() is some(before) and seconds <= before {
    fail Unreadable { reason: "The time on line {line} isn't later than the one before it." }
  }

  @seconds.push(seconds)
  @lines.push(line)
}

fn Timekeeper.rate(self) -> Rate {
  if @seconds.size < 2 { fail too_short }
  step = (@seconds[@seconds.size - 1] - @seconds[0]) / F64(@seconds.size - 1)
  if @first_uneven(step) is some(i) {
    fail Unreadable { reason: "The samples aren't evenly spaced, near line {@lines[i]}." }
  }

  rate = (1.0 / step).round_to(3)
  Rate.of(rate) else fail Unreadable {
    reason: "It has {rate.to_fixed(0)} samples a second, and it needs from 500 to a million.",
  }
}

fn Timekeeper.first_uneven(self, step: F64) -> Size? {
  for i in 1..@seconds.size {
    if (@seconds[i] - @seconds[i - 1] - step).abs() > step / 2.0 { return i }
  }

  for i, seconds in @seconds {
    if (seconds - @seconds[0] - F64(i) * step).abs() > step { return i }
  }

  none
}

pub fn write(recording: Recording) -> Text {
  capture = recording.capture
  var text = ""
  if recording.recorded is some(stamp) {
    text.add("# Recorded {stamp.date}{stamp.clock_text().map(clock => " {clock}") else ""}\n")
  }

  text.add("{Column.all.map(column => column.heading).join(",")}\n")
  for i in 0..capture.size() {
    text.add((F64(i) / capture.rate).to_fixed(7))
    for sample in [capture.l1[i], capture.l2[i], capture.l3[i]] {
      text.add(",{(F64(sample) / 10.0).to_fixed(1)}")
    }

    text.add(",{digit(capture.start.is_on(i))},{digit(capture.switch.is_on(i))}\n")
  }

  text
}

fn digit(is_on: Bool) -> Int {
  if is_on { 1 } else { 0 }
}
