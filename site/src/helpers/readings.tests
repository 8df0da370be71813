// Reading back what the page says, stores and downloads.
import test_tabs { BrowserTab, css, wait }
import ../carving { Groove }
import ../left
import ../saved { SavedTable }
import ./tabs { show_shelf }

pub const pumps_tally = "2,084 on the table, 316 in the cup"
pub const empty_tally = "0 on the table, 2,400 in the cup"

pub const not_saved = "This table isn't saved, because the browser's storage is full or refused."

// ## The panels

fn only_text(tab: BrowserTab, selector: Str) -> Text {
  [text] = tab.texts(css(selector)) else panic("just one is shown")
  text
}

pub fn tally(tab: BrowserTab) -> Text { only_text(tab, ".tally") }

pub fn caption(tab: BrowserTab) -> Text { only_text(tab, ".caption") }

pub fn beat(tab: BrowserTab) -> Text { only_text(tab, ".motor .beat") }

pub fn forecast(tab: BrowserTab) -> Text { only_text(tab, ".legend [role=status]") }

// The newest notice.
pub fn toast(tab: BrowserTab) -> Text {
  (tab.texts(css(".toast")).first() else "").replace(" ×", "")
}

pub fn is_pressed(tab: BrowserTab, label: Str) -> Bool {
  pressed = tab.attribute(label, "aria-pressed")
  expect pressed == "true" or pressed == "false"
  pressed == "true"
}

// Where the dial's bob is, in its drawing's units.
pub fn bob(tab: BrowserTab) -> (F64, F64) { (bob_along(tab, "cx"), bob_along(tab, "cy")) }

fn bob_along(tab: BrowserTab, axis: Str) -> F64 {
  tab.attribute(css(".bob"), axis)?.to_float() else panic("the bob has a position")
}

// ## Saving

// What another tab would open with, if this one were killed now.
pub fn stored(tab: BrowserTab) -> Text? { tab.stored(:local, left.key) }

pub fn asks_on_reload(tab: BrowserTab) -> Bool {
  wait(100ms)
  count = tab.browser_messages().size
  tab.reload()
  tab.browser_messages().size > count
}

// This and the two below press Download, so the table then counts as kept.
pub fn downloaded_text(tab: BrowserTab) -> Text {
  show_shelf(tab)
  count = tab.downloads().size
  tab.click("Download")
  wait(200ms)
  tab.click("Close")
  tab.downloads()[count].text()
}

pub fn downloaded(tab: BrowserTab) -> SavedTable { SavedTable.read(downloaded_text(tab)) }

pub fn downloaded_grooves(tab: BrowserTab) -> Set<Groove> { downloaded(tab).carving().grooves }
