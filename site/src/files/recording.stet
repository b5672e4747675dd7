// A capture, with what's known about where it came from.
import json { Json }
import time { Date, TimeOfDay }
import ../rules/capture { Capture }

// The time on the recorder's own clock, which has no zone. There's none unless someone gave it.
pub data Stamp { date: Date, time: TimeOfDay? }

pub data Recording { name: Text, recorded: Stamp?, capture: Capture }
  where capture.cycle_count() > 0

pub Recording is Json

// A date alone comes before every time of its day.
pub fn Stamp.sort_key(self) -> (Int, Int) {
  (@date.at(TimeOfDay.from_ms_since_midnight(0)).ms(), @time?.ms_since_midnight() else -1)
}

pub fn Stamp.clock_text(self) -> Text? {
  @time.map(clock => "{clock.hour.zero_pad(2)}:{clock.minute.zero_pad(2)}")
}

pub fn find_stamp(text: [u8]) -> Stamp? { stamps_in(text).first()?.1 }

// Finds each date such as 2026-11-03 and where it begins, with the time if one comes next.
pub fn stamps_in(text: [u8]) -> List<(Size, Stamp)> {
  var found = List<(Size, Stamp)>()
  for at in 0..text.size - 9 {
    date = Date.parse(text[at..at + 10]) else continue
    found.push((at, Stamp { date, time: leading_time(text[at + 10..]) }))
  }

  found
}

const digits = ascii_set("0123456789")
const in_a_word = ascii_set_where(c => c is 'a'..='z' | '0'..='9')
const in_a_number = ascii_set("0123456789:.")
const in_a_time = ascii_set("0123456789:-._, ")
const in_a_gap = ascii_set("-_ \t")

// Reads the time that follows a date or a label, such as 14:07, 14-07, 1407, 9:30 or 2:07 p.m.,
// without its seconds.
pub fn leading_time(after: [u8]) -> TimeOfDay? {
  plain = plainly(after.first_items(100))

  // Any one mark may come first, such as a comma or a "T". But a plus begins a zone's offset.
  if plain.is_empty() or plain[0] is '+' | '0'..='9' { return none }
  rest = plain[1..].trim_start_chars(in_a_gap)
  text = (rest.strip_prefix("at") else rest).trim_start_chars(in_a_gap)
  if Date.parse(text.first_items(10)) is not none { return none }

  half = text[text.skip(0, in_a_time)..].span(in_a_word)
  is_on_a_dial = half == "am" or half == "pm"
  lead = text.skip(0, digits)
  has_minutes = text.get(lead) is some(':' | '-' | '.') and text.skip(lead + 1, digits) == lead + 3
  (hours, minutes, end) = match lead {
    4 | 6 => (text[..2], text[2..4], lead)
    1 | 2 if has_minutes and (lead == 2 or text[1] == ':' or is_on_a_dial) =>
      (text[..lead], text[lead + 1..lead + 3], lead + 3)
    1 | 2 if text[lead..].trim_start().starts_with(half) and is_on_a_dial =>
      (text[..lead], "0".bytes, lead)
    else => return none
  }

  if is_a_figure(text, end) { return none }
  written = try hours.to_int()
  hour = if half == "am" and written == 12 {
    0
  } else if half == "pm" and written < 12 {
    written + 12
  } else {
    written
  }

  TimeOfDay.of(hour, try minutes.to_int(), 0)
}

// In lower case, with one spelling for each of a dash, a space, "am" and "pm".
fn plainly(text: [u8]) -> List<u8> {
  var plain = text.lower_ascii()
  for (written, meant) in [
    ("–", "-"), ("—", "-"), ("\u{a0}", " "), ("\u{202f}", " "),
    (". m", ".m"), ("a.m", "am"), ("p.m", "pm"),
  ] {
    plain = plain.replace(written, meant)
  }

  plain
}

// The only letters that a time may run into.
const clock_words = ["am", "pm", "h", "hr", "hrs", "z", "utc", "gmt", "wat"]

// These make a figure of 1250 or 12.50 even after a space.
const units = [
  "v", "kv", "volts", "a", "ka", "amp", "amps", "va", "kva", "mva", "kvar", "w", "kw", "mw", "kwh",
  "hp", "hz", "khz", "rpm", "ms", "s", "sec", "seconds", "min", "litres",
]

// Whether the digits at the start, whose minutes would stop at `end`, have a unit.
fn is_a_figure(text: [u8], end: Size) -> Bool {
  number = text[..text.skip(end, in_a_number)].trim_end_chars(ascii_set(":."))
  after = text[number.size..]
  joined = after.span(in_a_word)
  if not joined.is_empty() { return not clock_words.has(joined.as_str()) }
  not number.has(':') and units.has(after.trim_start_chars(in_a_gap).span(in_a_word).as_str())
}
