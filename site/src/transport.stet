// The bar under the sheet, which starts and stops growth and says how it's going.
import icons { Icon }
import ./geometry { units_per_mm }
import ./hand
import ./studio

live length_mm = studio.artwork.garden.drawing.outlines().sum(outline => {
  if outline.role == :living { outline.length() / F64(units_per_mm) } else { 0.0 }
})

live status = if studio.is_blank {
  "Draw a parcel with Box, Oval or Freehand."
} else if studio.line_count == 0 {
  "Now put a short Line or a Ring inside it."
} else if studio.artwork.garden.is_full() and studio.artwork.garden.can_fold_tighter() {
  "Fully grown. Narrower folds would fit into tighter places."
} else if studio.artwork.garden.is_full() {
  "Fully grown. Every stretch is crowded or fixed."
} else if studio.is_growing {
  "Growing wherever there's room."
} else {
  "Press Grow to let it grow."
}

fn length_text(mm: F64) -> Text {
  if mm < 999.5 { "{mm.to_fixed(0)} mm" } else { "{(mm / 1000.0).to_fixed(2)} m" }
}

pub view Transport() {
  <div class="transport">
    <button class="primary grow" disabled={not studio.can_grow} on.click={studio.toggle_growth()}>
      if studio.is_growing {
        <Icon name={icons.pause}/>
        "Pause"
      } else {
        <Icon name={icons.play}/>
        "Grow"
      }
    </button>
    <button
      class="ghost icon"
      aria-label="Undo"
      data-tip="Undo"
      disabled={not studio.history.can_undo()}
      on.click={hand.swap_sheet(:undo)}
    >
      <Icon name={icons.undo_2}/>
    </button>
    <button
      class="ghost icon"
      aria-label="Redo"
      data-tip="Redo"
      disabled={not studio.history.can_redo()}
      on.click={hand.swap_sheet(:redo)}
    >
      <Icon name={icons.redo_2}/>
    </button>
    <p id="status" role="status">{@status}</p>
    <p class="tally">
      <strong id="length">{length_text(@length_mm)}</strong>
      <small id="line-count">"in {studio.line_count.with_noun("line", "lines")}"</small>
    </p>
  </div>
}
