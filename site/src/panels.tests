// How the panels are laid out by style.css, in windows of every size.
import test_tabs { BrowserTab, css, open_tab, wait }
import ./helpers/mills { shows_mill, tab_with_handmade_mill }
import ./helpers/readings { beat, is_pressed, not_saved }
import ./helpers/tabs { Device, click_all, open_file, open_on, phone }
import ./helpers/toys { edited_mill }

with test_tabs

// It has no GPU, and shows the mill's forecast and a beat of two digits.
fn tab_with_widest_words(width: Int, height: Int, is_touch: Bool) -> BrowserTab {
  tab = open_on(Device { width, height, is_touch, has_gpu: false })
  open_file(tab, "mill.json", edited_mill(it => it.beat = 71))
  wait(1s)
  tab
}

// A box only stands for its words if they don't spill out of it.
fn expect_apart(tab: BrowserTab, selector: Str) {
  boxes = tab.bounding_boxes(css(selector))
  for k, box in boxes { expect boxes[..k].filter(other => other.overlaps(box)) == [] }
  expect not tab.overflows_horizontally(css(selector))
}

// ## Overlaps

test "no words or buttons overlap in any window, by mouse or by touch, with all that a panel can say" {
  set_time_limit(10m)
  tab = tab_with_widest_words(1280, 800, is_touch: each(false, true))
  tab.set_storage_full(true)
  click_all(tab, ["Pumps", "Undo", "Trace"])
  expect tab.is_visible(not_saved)
    and tab.has_text(css(".legend"), "Your lone marble will circulate")

  // These take in both sides of each size at which the layout changes.
  for width in [280, 390, 568, 760, 761, 962, 1180, 1920] {
    for height in [320, 480, 481, 504, 560, 561, 601, 820, 1200] {
      tab.resize(width, height)
      expect_apart(tab, "main > section, .zoom button")
      expect_apart(tab, "main > section :is(h1, h2, p, li, button, input, .dial)")
    }
  }
}

test "on a tablet, the heading, the beat and the buttons lie apart, and each takes its own tap" {
  set_time_limit(5m)
  (width, height) = each((1180, 820), (1024, 768), (962, 601))
  tab = tab_with_widest_words(width, height, is_touch: true)
  expect beat(tab) == "Beat 71 of 72"
  expect_apart(tab, ".motor header :is(h2, p, button)")
  tab.tap("Pause")
  expect tab.is_visible("Play")
  for (label, said) in [
    ("Step", "Beat 0 of 72"), ("Back", "Beat 71 of 72"), ("Reverse", "Beat 0 of 72"),
  ] {
    tab.tap(label)
    expect beat(tab) == said
  }

  expect not is_pressed(tab, "Eight")
}

test "in a short window, the mill's forecast covers no button" {
  set_time_limit(5m)
  tab = tab_with_handmade_mill()
  expect shows_mill(tab)
  click_all(tab, ["Zoom in", "Zoom out", "Zoom in", "Show all"])
  expect_apart(tab, "main > section, .zoom button")
}

// ## Room

test "on a phone, Step, Back and the beat are all in view below the table" {
  set_time_limit(5m)
  tab = open_on(phone)
  for label in ["Pause", "Wheels", "Step", "Step", "Back"] { tab.tap(label) }
  expect beat(tab) == "Beat 1 of 72"
  table_bottom = tab.bounding_box(css("canvas")).height
  for target in ["Step", "Back", css(".beat")] {
    box = tab.bounding_box(target)
    expect box.x >= 0.0 and box.x + box.width <= 390.0
    expect box.y >= table_bottom and box.y + box.height <= 800.0
  }

  expect [css("html"), css("main"), css(".motor")].all(it => not tab.overflows_horizontally(it))
}

test "on a desk, the dial's panel is under 218 by 281 pixels, and its header fits" {
  set_time_limit(2m)
  tab = open_tab("/")
  panel = tab.bounding_box(css(".motor"))
  expect panel.width < 218.0 and panel.height < 281.0
  expect not tab.overflows_horizontally(css(".motor header"))
}

test "on a desk, the title's panel is under 218 by 206 pixels, even with the longest name" {
  set_time_limit(2m)
  tab = open_tab("/")
  (title, panel) = (tab.bounding_box(css("h1")), tab.bounding_box(css(".gallery")))
  expect panel.width < 218.0 and panel.height < 206.0
  expect tab.bounding_box("Shelf").height <= title.height
  open_file(tab, "mill.json", edited_mill(it => it.name = "W".repeat(40)))
  expect tab.bounding_box(css(".gallery")).height <= panel.height
  expect not tab.overflows_horizontally(css(".gallery"))
}
