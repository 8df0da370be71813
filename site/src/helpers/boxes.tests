// Measuring the panels.
import test_tabs { BrowserTab, css, wait }
import ./tabs { Device, open_file, open_on }
import ./toys { edited_mill }

// It has no GPU, and shows the mill's forecast and a beat of two digits.
pub fn tab_with_widest_words(width: Int, height: Int, is_touch: Bool) -> BrowserTab {
  tab = open_on(Device { width, height, is_touch, has_gpu: false })
  open_file(tab, "mill.json", edited_mill(it => it.beat = 71))
  wait(1s)
  tab
}

// A box only stands for its words if they don't spill out of it.
pub fn expect_apart(tab: BrowserTab, selector: Str) {
  boxes = tab.bounding_boxes(css(selector))
  for k, box in boxes { expect boxes[..k].filter(other => other.overlaps(box)) == [] }
  expect not tab.overflows_horizontally(css(selector))
}
