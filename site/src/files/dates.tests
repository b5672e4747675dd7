import random
import ../wording
import ./capture_csv { plain_file, read }

// The date and time as the page and the log give them.
fn shown(file_name: Str, notes: [Text]) -> Text {
  top = notes.map(note => "# {note}\n").join("")
  wording.stamp(read(file_name, top + plain_file()).recorded)
}

test "without a note, the date comes from the file's name" {
  stamps = ["a_2026-11-03_1407.csv", "2026-11-03T09-05-59.csv", "2026-11-03", "2026-13-03.csv"].map(
    name => shown(name, [])
  )
  expect stamps == ["3 Nov 2026, 14:07", "3 Nov 2026, 09:05", "3 Nov 2026", "No date"]
}

test "a capture isn't dated by its recorder's calibration or firmware" {
  expect shown("cut.csv", ["Calibrated 2025-03-01", "Recorded 2026-12-15 15:03"])
    == "15 Dec 2026, 15:03"
  expect shown("cut 2026-12-15 1503.csv", ["Firmware 2019-04-01"]) == "15 Dec 2026, 15:03"
  expect shown("cut.csv", ["Calibration date,2025-03-01"]) == "No date"
}

test "a time is read as people write it" {
  times = [" 9:30", " 03:03 PM", ", 15:03", " 12:05 am", " 09:30 amber"]
  expect times.map(time => shown("cut.csv", ["Recorded 2026-12-15{time}"]))
    == ["09:30", "15:03", "15:03", "00:05", "09:30"].map(time => "15 Dec 2026, {time}")
}

test "the recording's own time is found among any others, however it's written" (seed: u32) {
  var dice = random.new(seed)
  (hour, minute) = (dice.below(24), dice.below(60).zero_pad(2))
  (on_a_dial, half) = ((hour + 11) % 12 + 1, if hour < 12 { "AM" } else { "pm" })
  times = [
    "{hour.zero_pad(2)}:{minute}",
    "{hour}:{minute}:59.5",
    "{hour.zero_pad(2)}{minute}",
    "{on_a_dial}:{minute}{half}",
    "{on_a_dial.zero_pad(2)}.{minute}.07 {half}",
  ]
  when = "2026-12-15{[" ", "T", "_", ", ", " at "][dice.below(5)]}{times[dice.below(5)]}"
  others = ["Calibrated", "Calibration date:", "Firmware,", "Exported on", "Recorder serviced"]
  var notes = dice.sample(others, dice.below(4)).map(label => "{label} 2025-03-01 08:00")

  labels = ["Recorded", "Tower B, recorded on", "Built 2019-04-01; RECORDED:", "Date,", ""]
  is_in_name = dice.chance(0.3)
  if not is_in_name {
    notes.insert(dice.below(notes.size + 1), "{labels[dice.below(5)]} {when}")
  }

  name = if is_in_name { "cut {when}.csv" } else { "copied 2027-01-09.csv" }
  expect shown(name, notes) == "15 Dec 2026, {hour.zero_pad(2)}:{minute}"
}

test "a time is found after a dash, under its own label or in the name, and may be p.m." {
  expected = "5 Jan 2027, 14:20"
  expect shown("a.csv", ["Recorded 2027-01-05 2:20 p.m."]) == expected
  expect shown("a.csv", ["Recorded 2027-01-05 - 14:20"]) == expected
  expect shown("a.csv", ["Date: 2027-01-05", "Time: 14:20"]) == expected
  expect shown("a.csv", ["Date: 2027-01-05 Time: 14:20"]) == expected
  expect shown("2027-01-05 14-20.csv", ["Date: 2027-01-05"]) == expected
  expect shown("2027-01-05 1420.csv", []) == expected
}

test "a note that begins with Recorded beats one that only contains it" {
  expect shown("a.csv", ["Calibration recorded 2026-03-01", "Recorded 2027-01-05 14:20"])
    == "5 Jan 2027, 14:20"
}

test "as a known limit, one that only contains it beats a plain label" {
  expect shown("a.csv", ["Calibration recorded 2026-03-01", "Date: 2027-01-05"]) == "1 Mar 2026"
}

test "a time may run into WAT, but not into CET" {
  expect shown("a.csv", ["Recorded 2027-01-05 14:20WAT"]) == "5 Jan 2027, 14:20"
  expect shown("a.csv", ["Recorded 2027-01-05 14:20CET"]) == "5 Jan 2027"
}

test "a generator's rating is no time, and nor is the lack of one" {
  expect shown("2027-01-05 1250kVA.csv", []) == "5 Jan 2027"
  expect shown("2027-01-05.csv", []) == "5 Jan 2027"
  expect shown("2027-01-05 0000.csv", []) == "5 Jan 2027, 00:00"
}

test "a time that's written oddly is read rightly or not at all" {
  for (written, expected) in [
    (" 2 p.m.", ", 14:00"),
    (" 12:05 A.M.", ", 00:05"),
    (",2:20,PM", ", 14:20"),
    ("—14:20", ", 14:20"),
    (" 14:20 A side", ", 14:20"),
    (" 1420 V2", ", 14:20"),
    (" 2_20_PM", ""),
    (" 2:20p", ""),
    (" 11-15kV", ""),
    (" 25:00", ""),
    ("+01:00", ""),
    (" - 2027-01-06", ""),
    ("_2027-01-06; Time: 12:40PM", ""),
  ] {
    expect shown("a.csv", ["Recorded 2027-01-05{written}"]) == "5 Jan 2027{expected}"
  }
}

test "a Time label goes with the date that it follows, or else with the capture's" {
  expected = "5 Jan 2027, 14:20"
  expect shown("2027-01-05.csv", ["Time: 14:20"]) == expected
  expect shown("a.csv", ["Time: 08:00", "Tower B", "Date: 2027-01-05", "Time: 14:20"]) == expected
  expect shown("a.csv", ["Date: 2027-01-05\r", "Trigger time: 2027-01-05 14:20\r"]) == expected
  expect shown("a.csv", ["Date: 2027-01-05", "Serviced 2026-03-01", "Time: 08:00"]) == "5 Jan 2027"
  expect shown("a.csv", ["Time: 14:20"]) == "No date"
}

test "no note or name can make the reader panic" (name: Text, before: Text, after: Text) {
  note = "{before} time{after} 2027-01-05{after}".replace("\n", " ")
  _ = shown("2027-01-05{name}", [note])
}

// A time as the page gives it, and one way that someone might write it.
fn draw_time(edit dice: random.Rng) -> (Text, Text) {
  (hour, minute) = ([0, 12, dice.below(24)][dice.below(3)], dice.below(60).zero_pad(2))
  (clock, dial) = (hour.zero_pad(2), (hour + 11) % 12 + 1)
  halves = if hour < 12 { ["a.m.", "A.M", "am"] } else { ["p.m.", "P. M.", "PM"] }
  half = "{["", " ", "\u{202f}"][dice.below(3)]}{halves[dice.below(3)]}"
  ways = [
    "{clock}:{minute}",
    "{hour}:{minute}:59.5Z",
    "{clock}-{minute}-07",
    "{clock}{minute}{["", "07", "hrs", "Z", " cut", "_1250kVA"][dice.below(6)]}",
    "{dial}:{minute}{half}",
    "{dial}.{minute}.07{half}",
  ]
  ("{clock}:{minute}", ways[dice.below(ways.size)])
}

// Digits that look like a time, but are none.
fn draw_figure(edit dice: random.Rng) -> Text {
  (high, low) = (10 + dice.below(14), dice.below(60).zero_pad(2))
  number = "{high}{["", "."][dice.below(2)]}{low}{["", "0", "00", ".5"][dice.below(4)]}"
  unit = ["kVA", "kW", "V", "A", "amps", "Hz", "rpm", "ms"][dice.below(8)]
  ["{number}{unit}", "{number} {unit}", "{high}{low}0"][dice.below(3)]
}

// The capture's day, followed by the time if it's given one.
fn draw_day(edit dice: random.Rng, time: (Text, Text)?) -> Text {
  joint = [" ", "T", "_", ", ", " at ", "-", " - ", " – "][dice.below(8)]
  if time is some((_, written)) { return "2027-01-05{joint}{written}" }
  if dice.chance(0.5) { "2027-01-05" } else { "2027-01-05{joint}{draw_figure(edit dice)}" }
}

fn draw_time_or_none(edit dice: random.Rng) -> (Text, Text)? {
  if dice.chance(0.4) { draw_time(edit dice) } else { none }
}

test "a capture has the time that its file gives it, and never another" (seed: u32) {
  var dice = random.new(seed)
  beside_date = draw_time_or_none(edit dice)
  labeled = draw_time_or_none(edit dice)
  in_name = draw_time_or_none(edit dice)
  others = [
    "Calibration recorded 2026-03-01 08:00",
    "Calibration date: 2026-03-01, Time: 08:00",
    "Serviced 2026-03-01\n# Time: 08:00",
    "Export time: 16:45",
    "Downtime: 00:05",
    "Time: 1250 ms",
    "Time zone: +01:00",
    "Time: 2026-03-01 08:00",
  ]
  var notes = dice.sample(others, dice.below(4)).map(note => Text(note))
  var dated = "Recorded {draw_day(edit dice, beside_date)}"
  if labeled is some((_, written)) {
    label = "{["Time: ", "TIME,", "Trigger time = "][dice.below(3)]}{written}"
    if dice.chance(0.5) { dated += "; {label}" } else { notes.push(label) }
  }

  notes.insert(dice.below(notes.size + 1), dated)
  is_same_day = dice.chance(0.7)
  name = if is_same_day { "{draw_day(edit dice, in_name)}.csv" } else { "2027-01-09 1645.csv" }
  given = beside_date?.0 else labeled?.0 else (if is_same_day { in_name?.0 } else { none })
  expect shown(name, notes) == (given.map(time => "5 Jan 2027, {time}") else "5 Jan 2027")
}
