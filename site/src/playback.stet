// The controls for the clock, and for how the microbes behave.
import browser
import icons { Icon }
import widgets/floating
import widgets/menus
import ./show
import ./studio
import ./tank { longest_rest, shortest_rest }

pub view Playback() {
  live play_label = if show.is_playing { "Pause" } else { "Play" }
  var placement = floating.Placement {}

  fn follow_layout() {
    ResizeObserver(_ => @placement = beyond_caption()).observe(document.element("main"))
  }

  <div class="tools" role="group" aria-label="Playback" on.mount={follow_layout()}>
    <button
      class="ghost icon"
      aria-label={@play_label}
      data-tip={@play_label}
      on.click={show.toggle_playing()}
    >
      <Icon name={if show.is_playing { icons.pause } else { icons.play }}/>
    </button>
    <button
      class="ghost icon"
      aria-label="One step"
      data-tip="One step"
      on.click={show.step_once()}
    >
      <Icon name={icons.step_forward}/>
    </button>
    <button
      class="ghost icon"
      aria-label="Hush"
      data-tip="Put out all the light"
      on.click={show.hush()}
    >
      <Icon name={icons.zap_off}/>
    </button>
    <button
      class="ghost icon"
      aria-label="From the top"
      data-tip="From the top"
      on.click={show.start_from_top()}
    >
      <Icon name={icons.skip_back}/>
    </button>
    <menus.Popover
      id="tune"
      class="ghost"
      aria-label="Tune"
      popup_label="Tuning"
      popup_class="tuning-panel"
      placement={@placement}
    >
      view label() {
        <Icon name={icons.sliders_horizontal}/><span class="word">"Tune"</span>
      }
      <Tuning/>
    </menus.Popover>
  </div>
}

// The Tune panel opens over the tank, so that the figures can be watched while it's in use. They're
// above its button, unless a phone on its side has both in a column beside the tank.
fn beyond_caption() -> floating.Placement {
  button = document.element("button#tune").get_bounding_client_rect()
  caption = document.element("div.caption").get_bounding_client_rect()
  (side, distance) = if caption.top < button.top {
    (floating.Side.top, button.top - caption.top)
  } else {
    (floating.Side.left, button.left - caption.left)
  }

  floating.Placement { side, align: :center, gap: (distance + 4.0).to_int_clamped(0, 10_000) }
}

view Tuning() {
  <div class="stack tuning">
    <label>
      <span>"Rest" <output>"{show.tank.rest} steps"</output></span>
      <input
        type="range"
        aria-label="Rest"
        min={shortest_rest}
        max={longest_rest}
        value={show.tank.rest}
        on.input={studio.set_rest(value)}
      />
      <small>"A loop needs at least {show.tank.recovery() + 1} steps to keep a pulse."</small>
    </label>
    <label>
      <span>"Speed" <output>"{show.steps_a_second} steps a second"</output></span>
      <input
        type="range"
        aria-label="Speed"
        min="2"
        max="60"
        value={show.steps_a_second}
        on.input={show.set_speed(value)}
      />
    </label>
    <label>
      <input
        type="checkbox"
        role="switch"
        checked={show.is_seeding}
        on.change={show.set_seeding(checked)}
      />
      "Start pulses and spirals for me"
    </label>
    <label>
      <input
        type="checkbox"
        role="switch"
        checked={show.shows_lengths}
        on.change={show.show_lengths(checked)}
      />
      "Show each loop's steps"
    </label>
  </div>
}
