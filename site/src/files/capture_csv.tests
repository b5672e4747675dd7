import json
import random
import ../wording

const heading = "time,L1,L2,L3,start,switch\n"

// A tenth of a second of rows, at a thousand a second.
fn body(row: fn(Int) -> Text) -> Text { List.filled_by(100, i => "{row(i)}\n").join("") }

fn plain_row(i: Int) -> Text { "{F64(i) / 1000.0},1,2,3,0,0" }

// The file's 12th line is replaced.
fn with_line(line: Str) -> Text {
  heading + body(i => if i == 10 { line } else { plain_row(i) })
}

fn complaint(text: Str) -> Text {
  _ = read("cut.csv", text) catch error { return error.reason }
  "It was read."
}

// The date and time as the page and the log give them.
fn shown(file_name: Str, notes: [Text]) -> Text {
  top = notes.map(note => "# {note}\n").join("")
  wording.stamp(read(file_name, top + heading + body(plain_row)).recorded)
}

test "columns are found by name, in any order, with times in milliseconds" {
  text = "\u{feff}# Tower B\r\n# 2026-11-03 14:07\r\nATS;Gen start;Vc;note;V2;L1 (V);Time (ms)\r\n"
    + body(i => "{i >= 70};{if 20 <= i < 30 { "1,0" } else { "0" }};-3,26;x;2;1,5;{i + 500}\r")
  recording = read("cut 2020-01-01.csv", text)
  capture = recording.capture
  expect recording.name == "cut 2020-01-01" and capture.rate == 1000.0 and capture.size() == 100
  expect (capture.l1[0], capture.l2[0], capture.l3[0]) == (15, 20, -33)
  expect capture.start.flips == [20, 30] and capture.switch.flips == [70]
  expect recording.recorded == find_stamp("2026-11-03 14:07")
}

test "without a note, the date comes from the file's name" {
  stamps = ["a_2026-11-03_1407.csv", "2026-11-03T09-05-59.csv", "2026-11-03", "2026-13-03.csv"].map(
    name => shown(name, [])
  )
  expect stamps == ["3 Nov 2026, 14:07", "3 Nov 2026, 09:05", "3 Nov 2026", "No date"]
}

test "a file that can't be trusted is refused, with the place and the reason" {
  expect complaint(with_line("0.01,1,2,3,0,0")) == "It was read."
  expect complaint("") == "It's empty."
  expect complaint(heading) == "It's shorter than five cycles."
  expect complaint("time,L1,L2,start,switch\n").starts_with(`It has no "L3" column.`)
  expect complaint(with_line("0.01,1,,3,0,0")) == `On line 12, L2 is "", which isn't a number.`
  expect complaint("# A note\n" + with_line("0.01,1,2,3,0")) == "Line 13 has 5 values, and not 6."
  expect complaint(with_line("0.01,1,2,3,24,0")) == `On line 12, start is "24", which isn't 0 or 1.`
  expect complaint(with_line("0.01,1,2,9e9,0,0"))
    == `On line 12, L3 is "9e9", which isn't within ±3,000 V.`
  expect complaint(with_line("0.009,1,2,3,0,0"))
    == "The time on line 12 isn't later than the one before it."
  expect complaint(with_line(`"0.01"x,1,2,3,0,0`)) == "Line 12 isn't valid CSV."
}

test "a missing row, a changing rate and a slow rate are refused" {
  expect complaint(with_line("")) == "The samples aren't evenly spaced, near line 13."
  expect complaint(heading + body(i => "{F64(i * 10 + max(i - 50, 0) * 4) / 10_000.0},1,2,3,0,0"))
    .starts_with("The samples aren't evenly spaced")
  expect complaint(heading + body(i => "{F64(i) / 50.0},1,2,3,0,0"))
    == "It has 50 samples a second, and it needs from 500 to a million."
}

type Sample = i16 where -30_000 <= it <= 30_000

test "what's written reads back" (steps: List<(Sample, Bool, Bool)>) {
  var capture = Capture {
    rate: 1600.0,
    l1: List.filled(160, 1) + steps.map(step => step.0),
    l2: List.filled(160 + steps.size, -2),
    l3: steps.map(step => step.0) + List.filled(160, 3),
  }

  for i, (_, is_start_on, is_on_generator) in steps {
    capture.start.note(i, is_start_on)
    capture.switch.note(i, is_on_generator)
  }

  recording = Recording { name: "cut", recorded: find_stamp("2026-12-31 23:59"), capture }
  expect read("cut.csv", write(recording)) == recording
}

test "no line can make the reader panic" (line: Text, first: F64, last: F64) {
  _ = complaint(with_line(line))
  _ = complaint("{heading}{first},1,2,3,0,0\n{last},1,2,3,0,0")
}

test "a capture isn't dated by its recorder's calibration or firmware" {
  expect shown("cut.csv", ["Calibrated 2025-03-01", "Recorded 2026-12-15 15:03"])
    == "15 Dec 2026, 15:03"
  expect shown("cut 2026-12-15 1503.csv", ["Firmware 2019-04-01"]) == "15 Dec 2026, 15:03"
  expect shown("cut.csv", ["Calibration date,2025-03-01"]) == "No date"
}

test "a time is read as people write it" {
  times = [" 9:30", " 03:03 PM", ", 15:03", " 12:05 am", " 09:30 amber"]
  expect times.map(time => shown("cut.csv", ["Recorded 2026-12-15{time}"]))
    == ["09:30", "15:03", "15:03", "00:05", "09:30"].map(time => "15 Dec 2026, {time}")
}

test "the recording's own time is found among any others, however it's written" (seed: u32) {
  var dice = random.new(seed)
  (hour, minute) = (dice.below(24), dice.below(60).zero_pad(2))
  (on_a_dial, half) = ((hour + 11) % 12 + 1, if hour < 12 { "AM" } else { "pm" })
  times = [
    "{hour.zero_pad(2)}:{minute}",
    "{hour}:{minute}:59.5",
    "{hour.zero_pad(2)}{minute}",
    "{on_a_dial}:{minute}{half}",
    "{on_a_dial.zero_pad(2)}.{minute}.07 {half}",
  ]
  when = "2026-12-15{[" ", "T", "_", ", ", " at "][dice.below(5)]}{times[dice.below(5)]}"
  others = ["Calibrated", "Calibration date:", "Firmware,", "Exported on", "Recorder serviced"]
  var notes = dice.sample(others, dice.below(4)).map(label => "{label} 2025-03-01 08:00")

  labels = ["Recorded", "Tower B, recorded on", "Built 2019-04-01; RECORDED:", "Date,", ""]
  is_in_name = dice.chance(0.3)
  if not is_in_name {
    notes.insert(dice.below(notes.size + 1), "{labels[dice.below(5)]} {when}")
  }

  name = if is_in_name { "cut {when}.csv" } else { "copied 2027-01-09.csv" }
  expect shown(name, notes) == "15 Dec 2026, {hour.zero_pad(2)}:{minute}"
}

test "a time is found after a dash, under its own label or in the name, and may be p.m." {
  expected = "5 Jan 2027, 14:20"
  expect shown("a.csv", ["Recorded 2027-01-05 2:20 p.m."]) == expected
  expect shown("a.csv", ["Recorded 2027-01-05 - 14:20"]) == expected
  expect shown("a.csv", ["Date: 2027-01-05", "Time: 14:20"]) == expected
  expect shown("a.csv", ["Date: 2027-01-05 Time: 14:20"]) == expected
  expect shown("2027-01-05 14-20.csv", ["Date: 2027-01-05"]) == expected
  expect shown("2027-01-05 1420.csv", []) == expected
}

test "a note that begins with Recorded beats one that only contains it" {
  expect shown("a.csv", ["Calibration recorded 2026-03-01", "Recorded 2027-01-05 14:20"])
    == "5 Jan 2027, 14:20"
}

test "as a known limit, one that only contains it beats a plain label" {
  expect shown("a.csv", ["Calibration recorded 2026-03-01", "Date: 2027-01-05"]) == "1 Mar 2026"
}

test "a time may run into WAT, but not into CET" {
  expect shown("a.csv", ["Recorded 2027-01-05 14:20WAT"]) == "5 Jan 2027, 14:20"
  expect shown("a.csv", ["Recorded 2027-01-05 14:20CET"]) == "5 Jan 2027"
}

test "a generator's rating is no time, and nor is the lack of one" {
  expect shown("2027-01-05 1250kVA.csv", []) == "5 Jan 2027"
  expect shown("2027-01-05.csv", []) == "5 Jan 2027"
  expect shown("2027-01-05 0000.csv", []) == "5 Jan 2027, 00:00"
}

test "a time that's written oddly is read rightly or not at all" {
  for (written, expected) in [
    (" 2 p.m.", ", 14:00"),
    (" 12:05 A.M.", ", 00:05"),
    (",2:20,PM", ", 14:20"),
    ("—14:20", ", 14:20"),
    (" 14:20 A side", ", 14:20"),
    (" 1420 V2", ", 14:20"),
    (" 2_20_PM", ""),
    (" 2:20p", ""),
    (" 11-15kV", ""),
    (" 25:00", ""),
    ("+01:00", ""),
    (" - 2027-01-06", ""),
    ("_2027-01-06; Time: 12:40PM", ""),
  ] {
    expect shown("a.csv", ["Recorded 2027-01-05{written}"]) == "5 Jan 2027{expected}"
  }
}

test "a Time label goes with the date that it follows, or else with the capture's" {
  expected = "5 Jan 2027, 14:20"
  expect shown("2027-01-05.csv", ["Time: 14:20"]) == expected
  expect shown("a.csv", ["Time: 08:00", "Tower B", "Date: 2027-01-05", "Time: 14:20"]) == expected
  expect shown("a.csv", ["Date: 2027-01-05\r", "Trigger time: 2027-01-05 14:20\r"]) == expected
  expect shown("a.csv", ["Date: 2027-01-05", "Serviced 2026-03-01", "Time: 08:00"]) == "5 Jan 2027"
  expect shown("a.csv", ["Time: 14:20"]) == "No date"
}

test "no note or name can make the reader panic" (name: Text, before: Text, after: Text) {
  note = "{before} time{after} 2027-01-05{after}".replace("\n", " ")
  _ = shown("2027-01-05{name}", [note])
}

test "a capture that was saved at midnight keeps its time" {
  wire = "[0,0,0,0,0,0,0,0,0,0]"
  saved = `{"name":"a","recorded":{"date":"2027-01-05","time":"00:00:00"},"capture":`
    + `{"rate":500,"l1":W,"l2":W,"l3":W,"start":{"flips":[]},"switch":{"flips":[]}}}`
  expect wording.stamp(json.decode<Recording>(saved.replace("W", wire)).recorded)
    == "5 Jan 2027, 00:00"
}

// A time as the page gives it, and one way that someone might write it.
fn draw_time(edit dice: random.Rng) -> (Text, Text) {
  (hour, minute) = ([0, 12, dice.below(24)][dice.below(3)], dice.below(60).zero_pad(2))
  (clock, dial) = (hour.zero_pad(2), (hour + 11) % 12 + 1)
  halves = if hour < 12 { ["a.m.", "A.M", "am"] } else { ["p.m.", "P. M.", "PM"] }
  half = "{["", " ", "\u{202f}"][dice.below(3)]}{halves[dice.below(3)]}"
  ways = [
    "{clock}:{minute}",
    "{hour}:{minute}:59.5Z",
    "{clock}-{minute}-07",
    "{clock}{minute}{["", "07", "hrs", "Z", " cut", "_1250kVA"][dice.below(6)]}",
    "{dial}:{minute}{half}",
    "{dial}.{minute}.07{half}",
  ]
  ("{clock}:{minute}", ways[dice.below(ways.size)])
}

// Digits that look like a time, but are none.
fn draw_figure(edit dice: random.Rng) -> Text {
  (high, low) = (10 + dice.below(14), dice.below(60).zero_pad(2))
  number = "{high}{["", "."][dice.below(2)]}{low}{["", "0", "00", ".5"][dice.below(4)]}"
  unit = ["kVA", "kW", "V", "A", "amps", "Hz", "rpm", "ms"][dice.below(8)]
  ["{number}{unit}", "{number} {unit}", "{high}{low}0"][dice.below(3)]
}

// The capture's day, followed by the time if it's given one.
fn draw_day(edit dice: random.Rng, time: (Text, Text)?) -> Text {
  joint = [" ", "T", "_", ", ", " at ", "-", " - ", " – "][dice.below(8)]
  if time is some((_, written)) { return "2027-01-05{joint}{written}" }
  if dice.chance(0.5) { "2027-01-05" } else { "2027-01-05{joint}{draw_figure(edit dice)}" }
}

fn draw_time_or_none(edit dice: random.Rng) -> (Text, Text)? {
  if dice.chance(0.4) { draw_time(edit dice) } else { none }
}

test "a capture has the time that its file gives it, and never another" (seed: u32) {
  var dice = random.new(seed)
  beside_date = draw_time_or_none(edit dice)
  labeled = draw_time_or_none(edit dice)
  in_name = draw_time_or_none(edit dice)
  others = [
    "Calibration recorded 2026-03-01 08:00",
    "Calibration date: 2026-03-01, Time: 08:00",
    "Serviced 2026-03-01\n# Time: 08:00",
    "Export time: 16:45",
    "Downtime: 00:05",
    "Time: 1250 ms",
    "Time zone: +01:00",
    "Time: 2026-03-01 08:00",
  ]
  var notes = dice.sample(others, dice.below(4)).map(note => Text(note))
  var dated = "Recorded {draw_day(edit dice, beside_date)}"
  if labeled is some((_, written)) {
    label = "{["Time: ", "TIME,", "Trigger time = "][dice.below(3)]}{written}"
    if dice.chance(0.5) { dated += "; {label}" } else { notes.push(label) }
  }

  notes.insert(dice.below(notes.size + 1), dated)
  is_same_day = dice.chance(0.7)
  name = if is_same_day { "{draw_day(edit dice, in_name)}.csv" } else { "2027-01-09 1645.csv" }
  given = beside_date?.0 else labeled?.0 else (if is_same_day { in_name?.0 } else { none })
  expect shown(name, notes) == (given.map(time => "5 Jan 2027, {time}") else "5 Jan 2027")
}

test "a file with two sets of voltages is refused, and not read from the first" {
  text = "time,Va,Vb,Vc,L1,L2,L3,start,switch\n" + body(i => "{F64(i) / 1000.0},7,8,9,1,2,3,0,0")
  expect complaint(text) == `Both "Va" and "L1" could be its L1 column. Rename or remove one.`
}

test "what's read never depends on the order of the columns" (seed: u32) {
  var dice = random.new(seed)
  spellings = Column.all.map(column => column.spellings.split(' ').list())
  var columns = List.filled_by(6, i => (Text(spellings[i][0]), i))
  extras = spellings.flat_map(it => it) + ["note", "Ia"]
  for extra in dice.sample(extras, dice.below(3)) { columns.push((Text(extra), 6)) }

  var outcomes = Set<Text>()
  for _ in 0..4 {
    dice.shuffle(edit columns)
    text = "{columns.map(it => it.0).join(",")}\n" + body(i => {
      cells = ["{F64(i) / 1000.0}", "1", "2", "3", "0", "0", "{i % 2}"]
      columns.map(it => cells[it.1]).join(",")
    })

    outcomes.add(write(read("cut.csv", text)) catch _ { "refused" })
  }

  expect outcomes.size == 1
}
