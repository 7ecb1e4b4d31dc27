/* The menus, drawn as if every one had been pulled down from the menu bar. */
.board {
  display: grid;
  grid-auto-columns: minmax(13.5rem, 21rem);
  grid-auto-flow: column;
  grid-template-rows: max-content;
  flex: 1;
  min-height: 0;
  padding: 0 1.25rem 1.25rem;
  overflow: auto;
}

.bar-title {
  position: sticky;
  top: 0;
  z-index: 1;
  margin: 0 0 0.4rem;
  padding: 0.2rem 0.85rem 0.2rem 0.3rem;
  background: var(--ink);
  font: 600 1rem var(--font-sans);
}

.strand:first-child .bar-title {
  border-start-start-radius: var(--radius);
  border-end-start-radius: var(--radius);
}

.strand:last-child .bar-title {
  border-start-end-radius: var(--radius);
  border-end-end-radius: var(--radius);
}

.bar-title .line { --primary-text: #ffd98a; color: white }

.submenu-title {
  margin: 0.9rem 0.6rem 0.3rem 1.3rem;
  color: var(--muted-foreground);
  font: 600 0.78rem var(--font-sans);
}

.submenu-title + .menu { margin-inline-start: 0.9rem }

.menu {
  margin-inline-end: 0.6rem;
  padding: 0.25rem;
  border: 1px solid var(--rule);
  border-radius: var(--radius);
  background: var(--paper);
  box-shadow: 0 6px 16px -8px #2a200f40;
}

.menu ul { margin: 0; padding: 0; list-style: none }
.menu li { margin: 0 }

.line {
  display: flex;
  flex: 1 1 0;
  min-width: 0;
  align-items: center;
  gap: 0.3rem;
  width: 100%;
  min-height: 2rem;
  padding: 0.1rem 0.4rem;
  border-radius: 5px;
  text-align: start;
}

.line:hover { background: color-mix(in srgb, currentColor 7%, transparent) }
.line[aria-pressed="true"] { outline: 2px solid var(--primary-text); outline-offset: -2px }
.line:has(.divider) { min-height: 0.8rem }
.divider { flex: 1; border-top: 1px solid var(--rule) }

.line .words {
  display: flex;
  flex-wrap: wrap;
  align-items: center;
  gap: 0.15rem 0.3rem;
  min-width: 0;
}

.line .label { min-width: 0; overflow-wrap: anywhere; line-height: 1.3 }
.line .keys { margin-inline-start: auto }
.line svg { flex: none; width: 0.85rem; height: 0.85rem }
.line.untranslated .label { font-style: italic }
.line.disturbed { background: var(--changed-wash) }
.line.proposed { background: var(--proposed-wash) }
.line.proposed kbd { border-color: var(--primary-text); color: var(--primary-text) }
.line.folding { border-radius: 0; box-shadow: inset 3px 0 var(--primary-text) }
.line.unlettered { background: var(--lost-wash); color: var(--lost) }

.pin { display: flex; color: var(--primary-text) }

.when {
  padding: 0 0.35rem;
  overflow: hidden;
  border: 1px dashed var(--muted-foreground);
  border-radius: 1rem;
  color: var(--muted-foreground);
  font-size: 0.68rem;
  text-overflow: ellipsis;
  white-space: nowrap;
}

.menu .sortable { gap: 0; min-height: 2rem }

.menu .sortable-row {
  gap: 0;
  min-height: 0;
  padding: 0;
  border: 0;
  border-radius: 5px;
  background: var(--paper);
  box-shadow: none;
}

.menu .sortable-row.lifted { box-shadow: 0 0 0 1px var(--primary-text), 0 8px 20px #0004 }

.menu .sortable-handle {
  flex: none;
  width: 0.75rem;
  min-width: 0;
  height: 1.1rem;
  min-height: 0;
  margin-inline: 0.15rem;
  padding: 0;
  opacity: 0.3;
}

.menu .sortable-row:hover .sortable-handle, .menu .sortable-handle:focus-visible { opacity: 1 }
.menu .sortable-row:has(.divider) .sortable-handle { height: 0.8rem; overflow: hidden }
.menu .sortable-row:has(.divider):not(:hover) .sortable-handle:not(:focus-visible) { opacity: 0 }

.add { display: flex; flex-flow: row wrap; align-items: center; gap: 0.25rem; margin: 0.15rem 0 0 }

.add input {
  flex: 1 1 8rem;
  width: 0;
  min-height: 1.9rem;
  padding-block: 0;
  padding-inline-start: 1.4rem;
  border-color: transparent;
  background: none;
  box-shadow: none;
}

.add input:hover { border-color: var(--rule) }
.add .icon { align-self: center; color: var(--muted-foreground) }
.add .row { flex: 1 0 100%; gap: 0.25rem }

.add-menu {
  display: flex;
  flex-flow: row nowrap;
  gap: 0.25rem;
  margin: 0;
  margin-inline-start: auto;
}

.add-menu input { width: 9rem }

.board:has(.empty) { grid-auto-columns: 1fr }
.board .empty { padding-block: 4rem }

.legend {
  display: flex;
  flex-wrap: wrap;
  gap: 0.2rem 1rem;
  margin: 0;
  padding: 0.5rem 1.25rem;
  border-top: 1px solid var(--rule);
  color: var(--muted-foreground);
  font-size: 0.78rem;
  list-style: none;
}

.legend li { display: flex; align-items: center; gap: 0.3rem; margin: 0 }
.legend .advice { margin-inline-end: auto; color: var(--foreground) }
.legend svg { width: 0.85rem; height: 0.85rem }

.swatch { width: 1rem; height: 0.75rem; border: 1px solid; border-radius: 3px }
.swatch.changed { background: var(--changed-wash); color: var(--changed) }
.swatch.lost { background: var(--lost-wash); color: var(--lost) }
.swatch.sometimes { border-style: dashed; border-radius: 1rem }
