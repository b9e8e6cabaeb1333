@import "stet/look";

@palette { color: #d6503f; gray: warm }

:root {
  --font-size: 14px;
  --font-heading: "Iowan Old Style", "Palatino Linotype", Palatino, Georgia, "Liberation Serif", serif;
  --panel: 16rem;
  --gutter: 1.75rem;
  /* The sheet is as large as fits between the two panels and above the transport bar. */
  --sheet: max(20rem, min(100dvh - 7rem, 100vw - 2 * var(--panel) - 4 * var(--gutter)));
}

html, body { background: light-dark(#f4f0e9, #141211) }

/* A file can be dropped anywhere in the window. */
.page { min-height: 100dvh }

.studio {
  display: grid;
  grid-template:
    "title sheet settings" auto
    "tools sheet settings" 1fr / var(--panel) var(--sheet) var(--panel);
  gap: 1.25rem var(--gutter);
  justify-content: center;
  padding-block: 1.5rem 0.75rem;
}

.studio > header { grid-area: title }
.studio > header h1 { font-size: 1.85rem; font-weight: 500; line-height: 1.05; letter-spacing: -0.01em }
.studio > header p { margin-top: 0.6rem; color: var(--muted-foreground) }
.studio > main { grid-area: sheet }

#sheet {
  touch-action: none;
  user-select: none;
  cursor: crosshair;
  position: relative;
  aspect-ratio: 1;
  border-radius: 6px;
  overflow: hidden;
  box-shadow: 0 0 0 1px var(--border), 0 14px 36px -14px rgb(0 0 0 / 0.5);
}

#sheet > * { position: absolute; inset: 0; width: 100%; height: 100% }

.invitation { font: italic 900px var(--font-heading); text-anchor: middle }
/* These widths are in pixels, so that they don't thin away on a phone. */
.rim, .draft, .brush { fill: none; stroke-width: 2px; stroke-linecap: round; stroke-linejoin: round; vector-effect: non-scaling-stroke }
.rim { stroke-width: 6px }
.brush { fill: rgb(128 128 128 / 0.15) }
.refused { stroke-dasharray: 4px 12px }
.draft.refused { stroke-width: 4px }
.rim.refused { stroke-width: 8px }

.crosshair { pointer-events: none; opacity: 0; outline-offset: -2px }
.crosshair:focus { opacity: 1 }
.crosshair span { position: absolute; width: 12px; height: 12px; translate: -50% -50%; border: 2px solid white; border-radius: 50%; box-shadow: 0 0 0 2px black }
.crosshair p { position: absolute; inset: auto 0 0; margin: 0; padding: 0.2rem; text-align: center; color: white; background: rgb(0 0 0 / 0.6) }

.toolbox { grid-area: tools }
.controls { grid-area: settings }
.panel { display: flex; flex-direction: column; gap: 1rem }
.panel fieldset { display: block; margin: 0; padding: 0; border: 0; min-width: 0 }

.panel legend {
  margin-bottom: 0.4rem;
  padding: 0;
  font-size: 0.78rem;
  font-weight: 600;
  letter-spacing: 0.06em;
  text-transform: uppercase;
  color: var(--muted-foreground);
}

.panel button { background-color: var(--card); box-shadow: 0 0 0 1px var(--border) }
.panel button:hover { box-shadow: 0 0 0 1px var(--muted-foreground) }

.beginning { display: grid; grid-template-columns: 1fr auto; gap: 0.4rem }
.beginning .saves, #report { grid-column: 1 / -1 }
#report .alert { position: relative; padding: 0.5rem 0.7rem; background: var(--card); box-shadow: 0 0 0 1px var(--foreground) }
#report p { margin: 0.1rem 0; line-height: 1.3 }
#report button { position: absolute; inset: 0.1rem 0.1rem auto auto; background: none; box-shadow: none }
.tiles { display: grid; grid-template-columns: repeat(3, 1fr); gap: 0.4rem }
.tiles button { flex-direction: column; gap: 0.3rem; height: auto; min-width: 0; padding: 0.6rem 0.2rem 0.45rem; font-size: 0.9rem }
.tiles button svg { width: 1.4rem; height: 1.4rem }
.tiles button[aria-pressed="true"] { background-color: var(--foreground); color: var(--background) }
.hint { min-height: 2.8em; line-height: 1.4; color: var(--muted-foreground) }
.hint strong { color: var(--foreground) }

.choices button { padding-block: 0.4rem }
.gallery button { gap: 0.2rem; padding: 0 0 0.25rem; overflow: hidden }
.gallery button svg { width: 100%; height: 3.6rem; padding: 0.1rem; fill: none; stroke-width: 500; stroke-linecap: round }

.slider { display: grid; grid-template-columns: 1fr auto; gap: 0.1rem; margin-bottom: 0.35rem }
.slider input { grid-column: 1 / -1; width: 100% }
.slider output { grid-area: 1 / 2; color: var(--muted-foreground); font-variant-numeric: tabular-nums }

.swatches { display: flex; justify-content: space-between; margin-bottom: 0.7rem }
.swatches button { width: 2.45rem; height: 2.45rem; padding: 0; border-radius: 50% }
.swatches button[aria-pressed="true"] { box-shadow: 0 0 0 2px var(--background), 0 0 0 4px var(--foreground) }
.swatches span { width: 1.15rem; height: 1.15rem; border: 2px solid; border-radius: 50% }

.saves { display: grid; grid-template-columns: 1fr 1fr; gap: 0.4rem }
.saves button { height: 2.4rem; padding-inline: 0.4rem }

.transport { display: flex; align-items: center; gap: 0.5rem; min-height: 3rem; margin-top: 0.9rem }
.transport .grow { flex: none; width: 6.75rem; height: 2.6rem; font-size: 1.05rem }
#status { flex: 1; margin: 0; line-height: 1.3; color: var(--muted-foreground) }
.tally { display: grid; margin: 0; text-align: end; line-height: 1.2; white-space: nowrap }
.tally strong { font-size: 1.25rem; font-variant-numeric: tabular-nums }

.help { width: min(36rem, 100vw - 2rem) }
.help dl.shortcuts { display: grid; grid-template-columns: repeat(auto-fit, minmax(13rem, 1fr)); gap: 0 2rem }

/* On a tablet or a phone the sheet comes first, and the panels go below it. */
@media (max-width: 1040px) {
  .studio {
    grid-template: "title title" "sheet sheet" "tools settings" / 1fr 1fr;
    gap: 0.9rem var(--gutter);
    max-width: max(34rem, min(46rem, 100dvh - 12rem));
    margin-inline: auto;
    padding: 0.9rem 0.9rem 2rem;
  }

  .studio > header h1 { font-size: 1.6rem }
  .studio > header p { margin-top: 0.25rem }
}

@media (max-width: 560px) {
  .studio { grid-template: "title" "sheet" "tools" "settings" / minmax(0, 1fr) }
  .transport { flex-wrap: wrap; row-gap: 0.3rem }
  .tally { margin-inline-start: auto }
  #status { order: 1; flex-basis: 100% }
  .toolbox { gap: 0.6rem }
  .toolbox legend { margin-bottom: 0.25rem }
  .toolbox .tiles button { flex-direction: row; gap: 0.4rem; height: 2.6rem; padding-block: 0 }
}
