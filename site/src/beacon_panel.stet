// The panel that sets or removes the beacons that have been picked.
import icons { Icon }
import ./beacon { Beat, Timing, longest_beat, shortest_beat }
import ./beacon_tool
import ./show

// It shows the timing of the beacon in `cell`, and stands at the other end of the tank.
pub view BeaconPanel(cell: Int) {
  live timing = show.tank.beacons.get(cell)
  live is_at_start = show.tank.mesh.point(cell).x > show.tank.mesh.center().x
  live shortest_steady_beat = show.tank.rest + 2

  fn set_beat(beat: Beat) {
    if @timing is some(timing) { beacon_tool.retime_picked(timing.with_beat(beat)) }
  }

  fn set_delay(delay: Int) {
    if @timing is some(timing) { beacon_tool.retime_picked(Timing { ..timing, delay }) }
  }

  fn close() {
    beacon_tool.put_down()
    Window.focus("tank")
  }

  fn remove() {
    beacon_tool.remove_picked()
    Window.focus("tank")
  }

  Timing { beat, delay } = @timing else return

  <div
    class="stack tuning beacon-panel"
    class.at-start={@is_at_start}
    role="dialog"
    aria-label="Beacon's timing"
    on.keydown.escape={close()}
  >
    <header>
      <h2>
        if beacon_tool.picked.size == 1 { "This beacon" } else { "These {beacon_tool.picked.size}" }
      </h2>
      <button class="ghost small" on.click={remove()}>"Remove"</button>
      <button class="ghost small icon" aria-label="Close" on.click={close()}>
        <Icon name={icons.x}/>
      </button>
    </header>
    <Slider
      id="beat"
      label="Beat"
      least={shortest_beat}
      most={longest_beat}
      steps={beat}
      on.slide={set_beat(value)}
    />
    <Slider
      id="delay"
      label="Delay"
      least={0}
      most={beat - 1}
      steps={delay}
      on.slide={set_delay(value)}
    />
    <p class="warning" role="status">
      if beat < @shortest_steady_beat {
        "Some beats will be skipped. At this rest, a steady Beat is {@shortest_steady_beat} or more."
      }
    </p>
  </div>
}

// A drag is one change, and so is holding a key down, though the browser reports each repeat as
// one.
view Slider(id: HtmlName, label: Str, least: Int, most: Int, steps: Int, on.slide: Int) {
  var is_key_down = false

  fn let_go() {
    @is_key_down = false
    beacon_tool.finish_retiming()
  }

  <label>
    <span>{label} <output>{steps.with_noun("step", "steps")}</output></span>
    <input
      type="range"
      id={id}
      aria-label={label}
      min={least}
      max={most}
      value={steps}
      on.input={on.slide(value)}
      on.change={if not @is_key_down { let_go() }}
      on.pointerup={let_go()}
      on.keydown={@is_key_down = true}
      on.keyup={let_go()}
      on.blur={if @is_key_down { let_go() }}
    />
  </label>
}
