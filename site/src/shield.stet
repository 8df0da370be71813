// Keeps the second half of a double click, or a double tap, from going through to the page when the
// first has taken away what it was aimed at.

const double_click_time = 500ms

// It's in pixels from the window's top left corner.
data Press { x: F64, y: F64, is_mouse: Bool }

var latest: Press? = none

action raise(event: PointerEvent) {
  restart if running

  @latest = Press { x: event.client_x, y: event.client_y, is_mouse: not (event.touch or event.pen) }
  await sleep(double_click_time)

  // Opening a table can outlast that, and a press that came meanwhile is heard before the next
  // frame.
  _ = await Window.next_frame()
  @latest = none
}

// For things that lie over the page, and that a click may take away. For a moment after each press,
// there's an unseen patch beneath them at that spot, and the rest of the page works as usual.
pub view Shielded(children: view()) {
  <div class="shielded" on.pointerdown={raise(event)} on.pointerup={raise(event)}>
    children()
    if @latest is some(press) {
      <div
        class="shield"
        class.is-small={press.is_mouse}
        style.left="{press.x}px"
        style.top="{press.y}px"
        on.mousedown={event.prevent_default()}
      ></div>
    }
  </div>
}
