// Reads when a capture was recorded, from its file's notes and name.
import time { Date, TimeOfDay }
import ./labels { letters_and_digits }
import ./recording { Stamp }

const recorded_labels = ["recorded", "recordedon", "recordedat"]

const plain_labels = [
  "", "date", "time", "datetime", "timestamp", "start", "starttime", "trigger", "triggertime",
]

// This ranks all of the sources, and in each list the first that has an answer wins. A recorder may
// also note when it was built or calibrated, so a date under any other label doesn't count.
pub fn recorded_at(notes: [Str], file_name: Str) -> Stamp? {
  noted = notes.flat_map(note => noted_dates(note))
  named = stamps_in(file_name).map(found => found.stamp)
  stamp = noted.first_where(it => recorded_labels.has(it.label))?.stamp
    else noted.first_where(it => recorded_labels.any(words => it.label.ends_with(words)))?.stamp
    else noted.first_where(it => plain_labels.has(it.label))?.stamp
    else named.first()
    else return none

  // A time that's written beside that date beats any other.
  if stamp.time is not none { return stamp }
  labeled = labeled_times(notes)
  time = labeled.first_where(it => it.day == stamp.date)?.time
    else labeled.first_where(it => it.day is none)?.time
    else named.filter(it => it.date == stamp.date).filter_map(it => it.time).first()
  Stamp { ..stamp, time }
}

// Its label is all that comes before it in its note.
data NotedDate { label: Text, stamp: Stamp }

fn noted_dates(note: [u8]) -> List<NotedDate> {
  stamps_in(note)
    .map(found => NotedDate { label: letters_and_digits(note[..found.at]), stamp: found.stamp })
}

// A time under a plain label such as "Time" or "Trigger time". It has a day if the notes tie it to
// one, and then it's of no use for any other.
data LabeledTime { time: TimeOfDay, day: Date? }

// Such a label may be anywhere in a note, but it always ends in "time". So the notes are cut at
// that word, and each label is read from the piece before it and the piece after. That also keeps
// it from taking a date or a value that's on the far side of another label.
fn labeled_times(notes: [Str]) -> List<LabeledTime> {
  pieces = notes.map(note => note.lower_ascii()).join("\n").split_text("time")
  var found = List<LabeledTime>()
  for i in 1..pieces.size {
    if labeled_time(pieces[i - 1], pieces[i]) is some(labeled) { found.push(labeled) }
  }

  found
}

const before_a_label = ascii_set("0123456789#,;|\t")
const after_a_label = ascii_set(":=,; \t")

// Takes the text on each side of the word "time".
fn labeled_time(before: [u8], after: [u8]) -> LabeledTime? {
  label_from = (before.find_last_where(c => before_a_label.has(c)) else -1) + 1
  if not plain_labels.has("{letters_and_digits(before[label_from..])}time") { return none }

  value = after.trim_start_chars(after_a_label)
  if stamp_at(value, 0) is some(stamp) {
    return LabeledTime { time: try stamp.time, day: stamp.date }
  }

  LabeledTime { time: try time_after_label(value), day: day_without_a_time(before) }
}

// The last date on a label's own line or the one above, unless that has a time already.
fn day_without_a_time(before: [u8]) -> Date? {
  last = try before.lines().last_items(2).flat_map(line => stamps_in(line)).last()
  if last.stamp.time is none { last.stamp.date } else { none }
}

pub fn find_stamp(text: [u8]) -> Stamp? { stamps_in(text).first()?.stamp }

data Found { at: Size, stamp: Stamp }

const date_size = 10

fn stamps_in(text: [u8]) -> List<Found> {
  var found = List<Found>()
  for at in 0..=text.size - date_size {
    if stamp_at(text, at) is some(stamp) { found.push(Found { at, stamp }) }
  }

  found
}

// The date that begins there, such as 2026-11-03, with the time if one comes next.
fn stamp_at(text: [u8], at: Size) -> Stamp? {
  end = at + date_size
  if end > text.size { return none }
  Stamp { date: try Date.parse(text[at..end]), time: time_after_date(text[end..]) }
}

const digits = ascii_set("0123456789")
const in_a_word = ascii_set_where(c => c is 'a'..='z' | '0'..='9')
const in_a_number = ascii_set("0123456789:.")
const in_a_time = ascii_set("0123456789:-._, ")
const in_a_gap = ascii_set("-_ \t")

// Only this many bytes are searched for one time, however long a note is.
const longest_time = 99

// Any one mark may part a time from its date, such as a comma or a "T". But a plus begins a zone's
// offset.
fn time_after_date(after: [u8]) -> TimeOfDay? {
  plain = plainly(after.first_items(1 + longest_time))
  if plain.is_empty() or plain[0] is '+' | '0'..='9' { return none }
  leading_time(plain[1..])
}

fn time_after_label(after: [u8]) -> TimeOfDay? {
  leading_time(plainly(after.first_items(longest_time)))
}

// Reads a time such as 14:07, 14-07, 1407, 9:30 or 2:07 pm, without its seconds.
fn leading_time(plain: [u8]) -> TimeOfDay? {
  rest = plain.trim_start_chars(in_a_gap)
  text = (rest.strip_prefix("at") else rest).trim_start_chars(in_a_gap)
  if Date.parse(text.first_items(date_size)) is not none { return none }

  half = text[text.skip(0, in_a_time)..].span(in_a_word)
  is_on_a_dial = half == "am" or half == "pm"
  lead = text.skip(0, digits)
  has_minutes = text.get(lead) is some(':' | '-' | '.') and text.skip(lead + 1, digits) == lead + 3
  (hours, minutes, end) = match lead {
    4 | 6 => (text[..2], text[2..4], lead)
    1 | 2 if has_minutes and (lead == 2 or text[1] == ':' or is_on_a_dial) =>
      (text[..lead], text[lead + 1..lead + 3], lead + 3)
    1 | 2 if text[lead..].trim_start().starts_with(half) and is_on_a_dial =>
      (text[..lead], "0".bytes, lead)
    else => return none
  }

  if is_a_figure(text, end) { return none }
  written = try hours.to_int()
  hour = if half == "am" and written == 12 {
    0
  } else if half == "pm" and written < 12 {
    written + 12
  } else {
    written
  }

  TimeOfDay.of(hour, try minutes.to_int(), 0)
}

// In lower case, with one spelling for each of a dash, a space, "am" and "pm".
fn plainly(text: [u8]) -> List<u8> {
  var plain = text.lower_ascii()
  for (written, meant) in [
    ("–", "-"), ("—", "-"), ("\u{a0}", " "), ("\u{202f}", " "),
    (". m", ".m"), ("a.m", "am"), ("p.m", "pm"),
  ] {
    plain = plain.replace(written, meant)
  }

  plain
}

// The only letters that a time may run into.
const clock_words = ["am", "pm", "h", "hr", "hrs", "z", "utc", "gmt", "wat"]

// These make a figure of 1250 or 12.50 even after a space.
const units = [
  "v", "kv", "volts", "a", "ka", "amp", "amps", "va", "kva", "mva", "kvar", "w", "kw", "mw", "kwh",
  "hp", "hz", "khz", "rpm", "ms", "s", "sec", "seconds", "min", "litres",
]

// Whether the digits at the start, whose minutes would stop at `end`, have a unit.
fn is_a_figure(text: [u8], end: Size) -> Bool {
  number = text[..text.skip(end, in_a_number)].trim_end_chars(ascii_set(":."))
  after = text[number.size..]
  joined = after.span(in_a_word)
  if not joined.is_empty() { return not clock_words.has(joined.as_str()) }
  not number.has(':') and units.has(after.trim_start_chars(in_a_gap).span(in_a_word).as_str())
}
