// The panel with the title, and the ready-made tables.
import ./autosave
import ./bench
import ./patterns { Pattern }

pub view Gallery() {
  <section class="gallery">
    <h1>"The Rocking Marble Table"</h1>
    <div class="choices" role="group" aria-label="Table">
      for pattern in Pattern.all {
        <button aria-pressed={pattern == bench.toy.pattern} on.click={bench.set_out(pattern)}>
          {pattern.label}
        </button>
      }
    </div>
    <p class="muted">{bench.toy.caption()}</p>
    if autosave.has_failed {
      <p class="warning" role="alert">
        "This table isn't saved, because the browser's storage is full or refused."
      </p>
    }
  </section>
}
