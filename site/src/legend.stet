// The panel that turns the overlay on and off, and says what its colors mean.
import ./bench
import ./overlay { Layers }
import ./words

pub var layers = Layers.both

pub fn show_next() { @layers = Layers.all[(Int(@layers) + 1) % Layers.all.size] }

pub view Legend() {
  <section class="legend" aria-labelledby="legend-title">
    <h2 id="legend-title">"A lone marble would"</h2>
    <ul class.is-off={@layers == :beads}>
      <li class="clockwise">"circulate clockwise"</li>
      <li class="counterclockwise">"circulate counterclockwise"</li>
      <li class="sticks">"stick, or rattle to and fro"</li>
    </ul>
    <p class="muted">"Bright is where it ends up, and faint is on the way there."</p>
    <div class="segmented" role="group" aria-label="Show">
      for choice in Layers.all {
        <button aria-pressed={choice == @layers} on.click={@layers = choice}>{choice.label}</button>
      }
    </div>
    <p role="status">{words.forecast(bench.toy)}</p>
  </section>
}
