// The panel with the title, and the ready-made tables.
import icons { Icon }
import ./autosave
import ./bench
import ./drawer
import ./patterns { Pattern }
import ./words

pub view Gallery() {
  <section class="gallery">
    <header>
      <h1>"The Rocking Marble Table"</h1>
      <button
        aria-haspopup="dialog"
        data-tip="Keep, open or download a table"
        on.click={drawer.show()}
      >
        <Icon name={icons.library}/>
        "Shelf"
      </button>
    </header>
    <div class="choices" role="group" aria-label="Table">
      for pattern in Pattern.all {
        <button aria-pressed={pattern == bench.toy.pattern} on.click={bench.set_out(pattern)}>
          {pattern.label}
        </button>
      }
    </div>
    <p class="muted caption">{words.caption(bench.toy)}</p>
    if autosave.has_failed {
      <p class="warning" role="alert">
        "This table isn't saved, because the browser's storage is full or refused."
      </p>
    }
  </section>
}
