// Saves the sheet as a file.
import browser
import widgets/toasts
import ./keepsake { Keepsake }
import ./painting
import ./plot
import ./settings
import ./sheet_file
import ./stacking
import ./studio

// This prints sharply at 30 cm across.
const picture_pixels = 3600

pub fn save_plot() {
  svg = plot.svg(studio.artwork.garden.drawing, settings.look.shows_walls)
  Files.download(Files.from_bytes("growing-line.svg", "image/svg+xml", svg.bytes))
}

pub fn save_sheet() {
  file = sheet_file.write(Keepsake(studio.artwork, settings.look))
  Files.download(Files.from_bytes("growing-line-sheet.json", "application/json", file.bytes))
}

pub action save_picture() {
  skip if running

  (stack, picture) = (painting.new_canvas(), painting.new_canvas())
  stack_pen = painting.fresh_pen(stack, picture_pixels)
  for coat in stacking.coats_for(studio.artwork, settings.look.stacking, settings.look.ink) {
    stacking.paint_coat(stack_pen, coat)
  }

  pen = painting.fresh_pen(picture, picture_pixels)
  painting.paint_garden(pen, studio.artwork.garden, stack, settings.look)
  png = await picture.blob("image/png") else {
    toasts.show("This browser couldn't make a picture that large.", kind: :error)
    return
  }

  Files.download(File([png], "growing-line.png", type: "image/png"))
}
