// A capture, with what's known about where it came from.
import json { Json }
import time { Date, TimeOfDay }
import ../rules/capture { Capture }

// The time on the recorder's own clock, which has no zone.
pub data Stamp { date: Date, time: TimeOfDay }

pub data Recording { name: Text, recorded: Stamp?, capture: Capture }
  where capture.cycle_count() > 0

pub Recording is Json

pub fn Stamp.sort_key(self) -> Int { @date.at(@time).ms() }

pub fn Stamp.clock_text(self) -> Text { "{@time.hour.zero_pad(2)}:{@time.minute.zero_pad(2)}" }

// Finds a date such as 2026-11-03, and a time such as 14:07, 14-07 or 1407 if one comes next.
pub fn find_stamp(text: [u8]) -> Stamp? {
  for at in 0..text.size - 9 {
    date = Date.parse(text[at..at + 10]) else continue
    time = leading_time(text[min(at + 11, text.size)..]) else TimeOfDay.from_ms_since_midnight(0)
    return Stamp { date, time }
  }

  none
}

fn leading_time(text: [u8]) -> TimeOfDay? {
  match text {
    [h1, h2, ':' | '-' | '.', m1, m2, ..] => TimeOfDay.parse([h1, h2, ':', m1, m2])
    [h1, h2, m1, m2, ..] => TimeOfDay.parse([h1, h2, ':', m1, m2])
    else => none
  }
}
