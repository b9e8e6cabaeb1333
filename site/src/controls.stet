// The panel of settings.
import icons { Icon }
import ./downloads
import ./forces { narrowest_reach, widest_reach }
import ./gallery { Gallery }
import ./inks { Ink, color }
import ./look { Stacking }
import ./settings
import ./studio

pub view Controls() {
  <section class="controls panel" aria-label="Settings">
    <Gallery/>
    <GrowthControls/>
    <LayerControls/>
    <ColorControls/>
    <SaveButtons/>
  </section>
}

view GrowthControls() {
  <fieldset>
    <legend>"Growth"</legend>
    <label class="slider">
      <span>"Fold width"</span>
      <output id="fold-width">"{studio.artwork.garden.fold_mm().to_fixed(1)} mm"</output>
      <input
        type="range"
        aria-label="Fold width"
        min={narrowest_reach}
        max={widest_reach}
        step="40"
        value={studio.artwork.garden.reach}
        on.input={studio.set_reach(value)}
      />
    </label>
    <label class="slider">
      <span>"Speed"</span>
      <output id="speed">"{settings.speed}%"</output>
      <input
        type="range"
        aria-label="Speed"
        min="25"
        max="300"
        step="25"
        value={settings.speed}
        on.input={settings.set_speed(value)}
      />
    </label>
  </fieldset>
}

view LayerControls() {
  <fieldset>
    <legend>"Earlier outlines"</legend>
    <div class="tiles choices">
      for stacking in Stacking.all {
        <button
          aria-pressed={stacking == settings.look.stacking}
          data-tip={stacking.hint}
          on.click={settings.set_stacking(stacking)}
        >
          {stacking.label}
        </button>
      }
    </div>
  </fieldset>
}

view ColorControls() {
  <fieldset>
    <legend>"Colors"</legend>
    <div class="swatches">
      for ink in Ink.all {
        <button
          aria-label="{ink.label} colors"
          aria-pressed={ink == settings.look.ink}
          data-tip={ink.label}
          style.background-color="{color(ink.paper)}"
          on.click={settings.set_ink(ink)}
        >
          <span
            style.background-color="{color(ink.body)}"
            style.border-color="{color(ink.young)}"
          ></span>
        </button>
      }
    </div>
    <label>
      <input
        type="checkbox"
        role="switch"
        checked={settings.look.shows_walls}
        on.change={settings.show_walls(checked)}
      />
      "Show walls"
    </label>
  </fieldset>
}

view SaveButtons() {
  <fieldset disabled={studio.line_count == 0}>
    <legend>"Save"</legend>
    <div class="saves">
      <button
        data-tip="The bare line at 200 × 200 mm, one pen stroke for each"
        on.click={downloads.save_plot()}
      >
        <Icon name={icons.pen_tool}/>
        "Plotter SVG"
      </button>
      <button
        data-tip="The picture in color, 3,600 pixels across"
        disabled={downloads.save_picture.running}
        on.click={downloads.save_picture()}
      >
        <Icon name={icons.printer}/>
        "Print PNG"
      </button>
    </div>
  </fieldset>
}
