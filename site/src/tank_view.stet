// The canvas, and the loop that draws its frames.
import browser
import ./beacon_panel { BeaconPanel }
import ./beacon_tool
import ./hand
import ./mesh { full_height, full_width }
import ./picture { Picture }
import ./show
import ./tools

// All that the light depends on. While this stays the same, there's no need to draw a frame.
live light = (show.tank.now, show.moment, show.light_edition, show.tank.recovery())

fn animate(canvas: HTMLCanvasElement) {
  var picture = Picture(canvas), drawn_edition = -1, drawn_light = @light
  var last_frame = await Window.next_frame()
  loop {
    is_stale = picture.fit() or drawn_edition != show.drawing_edition
    if is_stale { picture.update_bodies(show.tank) }
    if is_stale or drawn_light != @light { picture.draw(show.tank, show.moment) }
    drawn_edition = show.drawing_edition
    drawn_light = @light
    now = await Window.next_frame()

    // A hidden tab gets no frames, so a long gap counts as a short one.
    show.advance(min(now - last_frame, 250.0) / 1000.0)
    last_frame = now
  }
}

pub view TankView() {
  <div class="stage">
    <div class="tank" on.mount={hand.watch_tune()}>
      <canvas
        id="tank"
        role="application"
        tabindex="0"
        aria-label="The tank. The arrows move the brush, Shift paints and Enter taps."
        on.mount={await animate(element)}
        on.pointerdown={hand.press(event)}
        on.pointermove={hand.move(event)}
        on.pointerup={hand.lift(event)}
        on.pointercancel={hand.cancel(event)}
        on.pointerleave={hand.leave()}
        on.keydown={hand.press_key(event)}
        on.keydown.escape={beacon_tool.put_down()}
        on.keyup={hand.release_key(event)}
        on.blur={hand.let_go()}
      ></canvas>
      <svg class="marks" viewBox="0 0 {full_width} {full_height}" aria-hidden="true">
        if show.shows_lengths { <Lengths/> }
        <BeaconMarks/>
        if hand.ripple is some(ripple) {
          <circle class="ripple" key={ripple.number} cx={ripple.point.x} cy={ripple.point.y} r="6"/>
        }
        if hand.hover is some(point) {
          for i, place in tools.copies_of(point) key i {
            <circle class="outline" cx={place.x} cy={place.y} r={max(tools.brush.radius, 0.8)}/>
          }
        }
      </svg>
    </div>
    if beacon_tool.picked.first() is some(cell) { <BeaconPanel cell={cell}/> }
  </div>
}

// A mark is a hollow diamond with a dark edge. Nothing that shines has corners.
view BeaconMarks() {
  live marks = show.tank.beacons.keys().map(cell => (cell, show.tank.mesh.point(cell)))

  for (cell, place) in @marks key cell {
    <g
      class="beacon"
      class.picked={beacon_tool.picked.has(cell)}
      transform="translate({place.x} {place.y}) rotate(45)"
    >
      <rect class="edge" x="-1.4" y="-1.4" width="2.8" height="2.8"/>
      <rect x="-1.4" y="-1.4" width="2.8" height="2.8"/>
    </g>
  }
}

// Writes in each loop how many steps it takes.
view Lengths() {
  for i, site in show.keeper.survey.loops key i {
    <text class="length" x={site.center.x} y={site.center.y}>{site.steps()}</text>
  }
  for i, short in show.keeper.survey.short_loops key i {
    <text class="length short" x={short.center.x} y={short.center.y}>{short.steps}</text>
  }
}
