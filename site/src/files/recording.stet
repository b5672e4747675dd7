// A capture, with what's known about where it came from.
import json { Json }
import time { Date, TimeOfDay }
import ../rules/capture { Capture }

// The time on the recorder's own clock, which has no zone.
pub data Stamp { date: Date, time: TimeOfDay }

pub data Recording { name: Text, recorded: Stamp?, capture: Capture }
  where capture.cycle_count() > 0

pub Recording is Json

pub fn Stamp.sort_key(self) -> Int { @date.at(@time).ms() }

pub fn Stamp.clock_text(self) -> Text { "{@time.hour.zero_pad(2)}:{@time.minute.zero_pad(2)}" }

pub fn find_stamp(text: [u8]) -> Stamp? { stamps_in(text).first()?.1 }

// Finds each date such as 2026-11-03 and where it begins, with the time if one comes next.
pub fn stamps_in(text: [u8]) -> List<(Size, Stamp)> {
  var found = List<(Size, Stamp)>()
  for at in 0..text.size - 9 {
    date = Date.parse(text[at..at + 10]) else continue
    after = text[min(at + 11, text.size)..].trim()
    time =
      leading_time(after.strip_prefix("at ") else after) else TimeOfDay.from_ms_since_midnight(0)
    found.push((at, Stamp { date, time }))
  }

  found
}

const in_a_time = ascii_set("0123456789:-._ ")

// Reads a time such as 14:07, 14-07, 1407, 9:30 or 2:07 PM, without its seconds.
fn leading_time(text: [u8]) -> TimeOfDay? {
  written = try match text {
    [h1, h2, ':' | '-' | '.', m1, m2, ..] => TimeOfDay.parse([h1, h2, ':', m1, m2])
    [h, ':', m1, m2, ..] => TimeOfDay.parse(['0', h, ':', m1, m2])
    [h1, h2, m1, m2, ..] => TimeOfDay.parse([h1, h2, ':', m1, m2])
    else => none
  }

  hour = match text[text.skip(0, in_a_time)..].lower_ascii()[..] {
    [_, _, 'a'..='z', ..] => written.hour
    ['a', 'm', ..] if written.hour == 12 => 0
    ['p', 'm', ..] if written.hour < 12 => written.hour + 12
    else => written.hour
  }

  TimeOfDay.of(hour, written.minute, 0)
}
