import json
import random
import ../wording
import ./dates { find_stamp }

const heading = "time,L1,L2,L3,start,switch\n"

// A tenth of a second of rows, at a thousand a second.
fn body(row: fn(Int) -> Text) -> Text { List.filled_by(100, i => "{row(i)}\n").join("") }

fn plain_row(i: Int) -> Text { "{F64(i) / 1000.0},1,2,3,0,0" }

// The file's 12th line is replaced.
fn with_line(line: Str) -> Text {
  heading + body(i => if i == 10 { line } else { plain_row(i) })
}

pub fn plain_file() -> Text { heading + body(plain_row) }

fn complaint(text: Str) -> Text {
  _ = read("cut.csv", text) catch error { return error.reason }
  "It was read."
}

test "columns are found by name, in any order, with times in milliseconds" {
  text = "\u{feff}# Tower B\r\n# 2026-11-03 14:07\r\nATS;Gen start;Vc;note;V2;L1 (V);Time (ms)\r\n"
    + body(i => "{i >= 70};{if 20 <= i < 30 { "1,0" } else { "0" }};-3,26;x;2;1,5;{i + 500}\r")
  recording = read("cut 2020-01-01.csv", text)
  capture = recording.capture
  expect recording.name == "cut 2020-01-01" and capture.rate == 1000.0 and capture.size() == 100
  expect (capture.l1[0], capture.l2[0], capture.l3[0]) == (15, 20, -33)
  expect capture.start.flips == [20, 30] and capture.switch.flips == [70]
  expect recording.recorded == find_stamp("2026-11-03 14:07")
}

test "a file that can't be trusted is refused, with the place and the reason" {
  expect complaint(with_line("0.01,1,2,3,0,0")) == "It was read."
  expect complaint("") == "It's empty."
  expect complaint(heading) == "It's shorter than five cycles."
  expect complaint("time,L1,L2,start,switch\n").starts_with(`It has no "L3" column.`)
  expect complaint(with_line("0.01,1,,3,0,0")) == `On line 12, L2 is "", which isn't a number.`
  expect complaint("# A note\n" + with_line("0.01,1,2,3,0")) == "Line 13 has 5 values, and not 6."
  expect complaint(with_line("0.01,1,2,3,24,0")) == `On line 12, start is "24", which isn't 0 or 1.`
  expect complaint(with_line("0.01,1,2,9e9,0,0"))
    == `On line 12, L3 is "9e9", which isn't within ±3,000 V.`
  expect complaint(with_line("0.009,1,2,3,0,0"))
    == "The time on line 12 isn't later than the one before it."
  expect complaint(with_line(`"0.01"x,1,2,3,0,0`)) == "Line 12 isn't valid CSV."
}

test "a missing row, a changing rate and a slow rate are refused" {
  expect complaint(with_line("")) == "The samples aren't evenly spaced, near line 13."
  expect complaint(heading + body(i => "{F64(i * 10 + max(i - 50, 0) * 4) / 10_000.0},1,2,3,0,0"))
    .starts_with("The samples aren't evenly spaced")
  expect complaint(heading + body(i => "{F64(i) / 50.0},1,2,3,0,0"))
    == "It has 50 samples a second, and it needs from 500 to a million."
}

type Sample = i16 where -30_000 <= it <= 30_000

test "what's written reads back" (steps: List<(Sample, Bool, Bool)>) {
  var capture = Capture {
    rate: 1600.0,
    l1: List.filled(160, 1) + steps.map(step => step.0),
    l2: List.filled(160 + steps.size, -2),
    l3: steps.map(step => step.0) + List.filled(160, 3),
  }

  for i, (_, is_start_on, is_on_generator) in steps {
    capture.start.note(i, is_start_on)
    capture.switch.note(i, is_on_generator)
  }

  recording = Recording { name: "cut", recorded: find_stamp("2026-12-31 23:59"), capture }
  expect read("cut.csv", write(recording)) == recording
}

test "no line can make the reader panic" (line: Text, first: F64, last: F64) {
  _ = complaint(with_line(line))
  _ = complaint("{heading}{first},1,2,3,0,0\n{last},1,2,3,0,0")
}

test "a capture that was saved at midnight keeps its time" {
  wire = "[0,0,0,0,0,0,0,0,0,0]"
  saved = `{"name":"a","recorded":{"date":"2027-01-05","time":"00:00:00"},"capture":`
    + `{"rate":500,"l1":W,"l2":W,"l3":W,"start":{"flips":[]},"switch":{"flips":[]}}}`
  expect wording.stamp(json.decode<Recording>(saved.replace("W", wire)).recorded)
    == "5 Jan 2027, 00:00"
}

test "a file with two sets of voltages is refused, and not read from the first" {
  text = "time,Va,Vb,Vc,L1,L2,L3,start,switch\n" + body(i => "{F64(i) / 1000.0},7,8,9,1,2,3,0,0")
  expect complaint(text) == `Both "Va" and "L1" could be its L1 column. Rename or remove one.`
}

test "what's read never depends on the order of the columns" (seed: u32) {
  var dice = random.new(seed)
  spellings = Column.all.map(column => column.spellings.split(' ').list())
  var columns = List.filled_by(6, i => (Text(spellings[i][0]), i))
  extras = spellings.flat_map(it => it) + ["note", "Ia"]
  for extra in dice.sample(extras, dice.below(3)) { columns.push((Text(extra), 6)) }

  var outcomes = Set<Text>()
  for _ in 0..4 {
    dice.shuffle(edit columns)
    text = "{columns.map(it => it.0).join(",")}\n" + body(i => {
      cells = ["{F64(i) / 1000.0}", "1", "2", "3", "0", "0", "{i % 2}"]
      columns.map(it => cells[it.1]).join(",")
    })

    outcomes.add(write(read("cut.csv", text)) catch _ { "refused" })
  }

  expect outcomes.size == 1
}
