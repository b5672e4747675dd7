// What the page tests do to a tab, and read back from it.
import json
import test_tabs { BrowserTab, css, wait }
import ./rules/limits { Limits }

// Each file is a name and its text.
pub fn drop(tab: BrowserTab, files: [(Text, Text)]) {
  for (name, text) in files { tab.add_file(name, "text/csv", text) }
  tab.drop_files(css("main"), files.map(file => file.0[..]))
  wait(1s)
}

// The page takes them as another tab's save.
pub fn store_limits(tab: BrowserTab, limits: Limits) {
  tab.store(:local, "limits", json.encode(limits))
}

pub fn title(tab: BrowserTab) -> Text { tab.texts(css("main h2"))[0] }

pub fn alerts(tab: BrowserTab) -> List<Text> { tab.texts(css("main .alert")) }

pub fn verdicts(tab: BrowserTab) -> List<Text> { tab.texts(css("#dropouts .badge")) }

pub fn has_changeovers(tab: BrowserTab, count: Int) -> Bool {
  tab.is_visible("It takes 4 changeovers to tell, and you have {count}.")
}

// The rows of a table, such as "stages" or "losses".
pub fn rows(tab: BrowserTab, id: Str, width: Size = 4) -> List<Text> {
  tab.texts(css("#{id} tbody td")).chunks(width).map(cells => cells.join(" | "))
}

// The plot, while it shows the whole of a capture that's this long.
pub data WholePlot { seconds: F64 }

// How far across it a time is, to a tenth of a pixel.
pub fn WholePlot.x_of(self, tab: BrowserTab, seconds: F64) -> F64 {
  (tab.bounding_box(css("#plot")).width * seconds / @seconds).round_to(1)
}
