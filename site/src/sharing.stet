// Lets the drawing leave the page, as a link or a picture.
import browser
import widgets/toasts
import ./address
import ./show

pub action copy_link() {
  skip if running

  if await Clipboard.write(address.link_to(show.snapshot())) {
    toasts.show("Copied a link that holds the whole drawing.", kind: :success)
  } else {
    toasts.show("This browser wouldn't copy the link.", kind: :error)
  }
}

pub action download_picture() {
  skip if running

  canvas = document.element("canvas#tank")
  still = OffscreenCanvas(canvas.width, canvas.height)
  pen = still.get_context("2d") else panic("a new canvas has a 2D context")
  pen.draw_image(canvas, 0, 0)
  Files.download(File([await still.convert_to_blob()], "living-lines.png", type: "image/png"))
}
