// The canvas, and the loop that draws its frames.
import browser
import ./hand
import ./picture { Picture }
import ./show
import ./studio

fn animate(canvas: HTMLCanvasElement) {
  var picture = Picture(canvas), drawn_edition = -1, last_frame = await Window.next_frame()
  loop {
    if picture.fit() or drawn_edition != show.edition {
      picture.redraw_backdrop(show.tank)
      drawn_edition = show.edition
    }

    picture.draw(show.tank, show.moment)
    now = await Window.next_frame()

    // A hidden tab gets no frames, so a long gap counts as a short one.
    show.advance(min(now - last_frame, 250.0) / 1000.0)
    last_frame = now
  }
}

pub view TankView() {
  <div class="stage">
    <div class="tank">
      <canvas
        role="img"
        aria-label="The tank"
        on.mount={await animate(element)}
        on.pointerdown={hand.press(event)}
        on.pointermove={hand.move(event)}
        on.pointerup={hand.lift(event)}
        on.pointercancel={hand.cancel(event)}
        on.pointerleave={hand.leave()}
      ></canvas>
      <svg class="marks" viewBox="0 0 196 112" aria-hidden="true">
        if hand.ripple is some(ripple) {
          <circle class="ripple" key={ripple.number} cx={ripple.point.x} cy={ripple.point.y} r="6"/>
        }
        if hand.hover is some(point) {
          <circle class="outline" cx={point.x} cy={point.y} r={max(studio.brush.radius, 0.8)}/>
        }
      </svg>
    </div>
  </div>
}
