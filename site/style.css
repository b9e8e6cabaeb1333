@import "stet/look";

@palette { color: #d6503f; gray: warm }

:root {
  --font-size: 14px;
  --font-heading: "Iowan Old Style", "Palatino Linotype", Palatino, Georgia, "Liberation Serif", serif;
  --panel: 16rem;
  --gutter: 1.75rem;
  /* The sheet is as large as fits between the two panels and above the transport bar. */
  --sheet: max(20rem, min(100dvh - 7rem, 100vw - 2 * var(--panel) - 4 * var(--gutter)));
}

body { background: light-dark(#f4f0e9, #141211) }

.studio {
  display: grid;
  grid-template:
    "title sheet settings" auto
    "tools sheet settings" 1fr / var(--panel) var(--sheet) var(--panel);
  gap: 1.25rem var(--gutter);
  justify-content: center;
  padding-block: 1.5rem 0.75rem;
}

.studio > header { grid-area: title }
.studio > header h1 { font-size: 1.85rem; font-weight: 500; line-height: 1.05; letter-spacing: -0.01em }
.studio > header p { margin-top: 0.6rem; color: var(--muted-foreground) }
.studio > main { grid-area: sheet }

.sheet {
  position: relative;
  aspect-ratio: 1;
  border-radius: 6px;
  overflow: hidden;
  box-shadow: 0 0 0 1px var(--border), 0 14px 36px -14px rgb(0 0 0 / 0.5);
}

.sheet > * { position: absolute; inset: 0; width: 100%; height: 100% }

.transport { display: flex; align-items: center; gap: 0.9rem; min-height: 3rem; margin-top: 0.9rem }
.transport .grow { flex: none; width: 6.75rem; height: 2.6rem; font-size: 1.05rem }
.transport [role="status"] { flex: 1; line-height: 1.3; color: var(--muted-foreground) }
.tally { display: grid; text-align: end; line-height: 1.2; white-space: nowrap }
.tally strong { font-size: 1.25rem; font-variant-numeric: tabular-nums }
