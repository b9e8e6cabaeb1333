// The starters, each with a picture of how it begins.
import ./geometry { sheet_size }
import ./hand
import ./inks { color }
import ./starters { Starter }

pub view Gallery() {
  <fieldset>
    <legend>"Ready to grow"</legend>
    <div class="tiles gallery">
      for starter in Starter.all {
        <button on.click={begin(starter)}>
          <Thumbnail starter={starter}/>{starter.label}
        </button>
      }
    </div>
  </fieldset>
}

// On a phone the sheet is a long way up from here.
fn begin(starter: Starter) {
  hand.swap_sheet(:starter(starter))
  Window.scroll_into_view("sheet")
}

view Thumbnail(starter: Starter) {
  <svg
    viewBox="0 0 {sheet_size} {sheet_size}"
    aria-hidden="true"
    style.background-color="{color(starter.ink.paper)}"
  >
    for i, outline in starter.outlines() key i {
      <path
        d={outline.path_data()}
        stroke="{color(if outline.role == :wall { starter.ink.wall } else { starter.ink.old })}"
      />
    }
  </svg>
}
