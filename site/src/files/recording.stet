// A capture, with what's known about where it came from.
import json { Json }
import time { Date, TimeOfDay }
import ../rules/capture { Capture }

// The time on the recorder's own clock, which has no zone. There's none unless someone gave it.
pub data Stamp { date: Date, time: TimeOfDay? }

pub data Recording { name: Text, recorded: Stamp?, capture: Capture }
  where capture.cycle_count() > 0

pub Recording is Json

// A date alone comes before every time of its day.
pub fn Stamp.sort_key(self) -> (Int, Int) {
  (@date.at(TimeOfDay.from_ms_since_midnight(0)).ms(), @time?.ms_since_midnight() else -1)
}

pub fn Stamp.clock_text(self) -> Text? {
  @time.map(clock => "{clock.hour.zero_pad(2)}:{clock.minute.zero_pad(2)}")
}
