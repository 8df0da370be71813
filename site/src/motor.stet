// The panel that sets how the table rocks.
import icons { Icon }
import ./bench
import ./dial { Dial }
import ./rocking { Motion, beats_per_lap }

pub view Motor() {
  live tilts = bench.toy.rocking
  live chosen = Motion.all.first_where(motion => motion.rocking() == @tilts)

  <section class="motor" aria-labelledby="motor-title">
    <header>
      <hgroup>
        <h2 id="motor-title">"Draw the tilts"</h2>
        <BeatCount/>
      </hgroup>
      <button
        class="ghost icon"
        aria-label="Reverse"
        data-tip="Run the loop backward"
        data-tip-keys="R"
        on.click={bench.reverse()}
      >
        <Icon name={icons.arrow_left_right}/>
      </button>
      <button
        class="ghost icon"
        aria-label="Back"
        data-tip="Take back one beat"
        data-tip-keys=","
        disabled={not bench.can_go_back}
        on.click={bench.back()}
      >
        <Icon name={icons.step_back}/>
      </button>
      <button
        class="ghost icon"
        aria-label={if bench.is_paused { "Play" } else { "Pause" }}
        data-tip="Pause or play"
        data-tip-keys="P"
        on.click={bench.toggle_pause()}
      >
        if bench.is_paused { <Icon name={icons.play}/> } else { <Icon name={icons.pause}/> }
      </button>
      <button
        class="ghost icon"
        aria-label="Step"
        data-tip="Step one beat"
        data-tip-keys="."
        on.click={bench.step()}
      >
        <Icon name={icons.step_forward}/>
      </button>
    </header>
    <Dial/>
    <div class="choices" role="group" aria-label="Motion">
      for motion in Motion.all {
        <button aria-pressed={@chosen == motion} on.click={bench.choose_loop(motion.rocking())}>
          {motion.label}
        </button>
      }
    </div>
    <label class="setting">
      "Speed"
      <input
        type="range"
        min="2"
        max="60"
        value={bench.beats_per_second}
        on.input={bench.set_speed(value)}
      />
    </label>
  </section>
}

view BeatCount() {
  <p class="muted beat">"Beat {bench.toy.beat} of {beats_per_lap}"</p>
}
