// The canvas, and the loop that draws its frames.
import browser
import ./picture { Picture }
import ./show

fn animate(canvas: HTMLCanvasElement) {
  var picture = Picture(canvas), drawn_edition = -1, last_frame = await Window.next_frame()
  loop {
    if picture.fit() or drawn_edition != show.edition {
      picture.redraw_backdrop(show.tank)
      drawn_edition = show.edition
    }

    picture.draw(show.tank, show.moment)
    now = await Window.next_frame()

    // A hidden tab gets no frames, so a long gap counts as a short one.
    show.advance(min(now - last_frame, 250.0) / 1000.0)
    last_frame = now
  }
}

pub view TankView() {
  <div class="stage">
    <div class="tank">
      <canvas role="img" aria-label="The tank" on.mount={await animate(element)}></canvas>
    </div>
  </div>
}
