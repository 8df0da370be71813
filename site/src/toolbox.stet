// The panel of tools.
import icons { Icon }
import ./bench
import ./carving { Copies }
import ./glass { Glass }
import ./tools { Brush, Tool }
import ./track { largest_pocket }

const copy_choices: List<Copies> = [1, 2, 3, 6]

pub var brush = Brush {}

pub fn choose(tool: Tool) { @brush.tool = tool }

pub view Toolbox() {
  <section class="toolbox" aria-labelledby="toolbox-title">
    <header>
      <h2 id="toolbox-title">"Tools"</h2>
      <button
        class="ghost icon"
        aria-label="Undo"
        data-tip="Undo"
        disabled={not bench.can_undo}
        on.click={bench.undo()}
      >
        <Icon name={icons.undo_2}/>
      </button>
      <button
        class="ghost icon"
        aria-label="Redo"
        data-tip="Redo"
        disabled={not bench.can_redo}
        on.click={bench.redo()}
      >
        <Icon name={icons.redo_2}/>
      </button>
    </header>
    <div class="choices" role="group" aria-label="Tool">
      for tool in Tool.all {
        <button
          aria-pressed={tool == @brush.tool}
          data-tip={tool.label}
          data-tip-keys={tool.shortcut}
          on.click={choose(tool)}
        >
          <ToolIcon tool={tool}/>
          {tool.label}
        </button>
      }
    </div>
    <p class="muted hint">{@brush.tool.hint}</p>
    if @brush.tool == :pour { <GlassPicker/> } else { <PocketSize/> }
    <div class="setting">
      "Symmetry"
      <div class="segmented" role="group" aria-label="Symmetry">
        for copies in copy_choices {
          <button aria-pressed={copies == @brush.copies} on.click={@brush.copies = copies}>
            "×{copies}"
          </button>
        }
      </div>
    </div>
    <Tally/>
  </section>
}

view PocketSize() {
  <label class="setting">
    "Pockets of {@brush.capacity}"
    <input
      type="range"
      min="2"
      max={largest_pocket}
      value={edit @brush.capacity}
      on.input={choose(:pocket)}
    />
  </label>
}

view GlassPicker() {
  <div class="swatches" role="group" aria-label="Glass">
    for glass in Glass.all {
      <button
        class="plain"
        aria-label={glass.name}
        aria-pressed={glass == @brush.glass}
        style.color="rgb({glass.hex >> 16} {(glass.hex >> 8) & 255} {glass.hex & 255})"
        on.click={@brush.glass = glass}
      ></button>
    }
  </div>
}

view Tally() {
  live on_table = bench.toy.marbles.counts.sum()
  live in_cup = bench.toy.marbles.in_cup

  <p class="muted tally">
    "{@on_table.with_commas()} on the table, {@in_cup.with_commas()} in the cup"
  </p>
}

view ToolIcon(tool: Tool) {
  match tool {
    :carve => <Icon name={icons.pen_tool}/>
    :pocket => <Icon name={icons.circle_dot}/>
    :fill => <Icon name={icons.eraser}/>
    :pour => <Icon name={icons.paint_bucket}/>
    :scoop => <Icon name={icons.shovel}/>
    :trace => <Icon name={icons.route}/>
  }
}
