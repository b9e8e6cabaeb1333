// The sheet as it's shown on the page.
import browser
import ./painting
import ./studio

pub view Easel() {
  <div class="sheet">
    <canvas role="img" aria-label="The sheet" on.mount={await keep_painted(element)}></canvas>
  </div>
}

fn keep_painted(canvas: HTMLCanvasElement) {
  var painted = (-1, 0)
  loop {
    pixels = (F64(canvas.client_width) * window.device_pixel_ratio).round().to_int_clamped(1, 2400)
    if painted != (studio.revision, pixels) {
      painted = (studio.revision, pixels)
      painting.paint_garden(painting.fresh_pen(canvas, pixels), studio.garden, :reef)
    }

    _ = await Window.next_frame()
  }
}
