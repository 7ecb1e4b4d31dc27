/* The panel beside the menus. */
.app > .side {
  grid-area: side;
  width: 23rem;
  padding: 1rem 1.25rem 2rem;
  overflow: auto;
  border-inline-start: 1px solid var(--rule);
  background: var(--paper);
}

.side section { margin-top: 1.4rem }
.side h2 { margin: 0 0 0.5rem; font: 600 1.25rem var(--font-heading); letter-spacing: 0 }
.side h3 { margin: 0; font: 600 0.95rem var(--font-sans); overflow-wrap: anywhere }
.side p { margin: 0.25rem 0; font-size: 0.875rem }
.side ul { margin: 0; padding: 0; list-style: none }
.side li { margin: 0 }

.figures { display: flex; gap: 0.75rem; margin: 0 }
.figures > div { display: flex; flex: 1; flex-direction: column-reverse; justify-content: start }

.figures dt {
  margin: 0;
  color: var(--muted-foreground);
  font-size: 0.75rem;
  font-weight: 400;
  line-height: 1.25;
}

.figures dd { margin: 0; color: var(--muted-foreground); font-size: 0.8rem; white-space: nowrap }
.figures strong { color: var(--foreground); font: 600 1.9rem/1.2 var(--font-heading) }

.borrow {
  width: 100%;
  height: auto;
  margin-bottom: 0.5rem;
  overflow-wrap: anywhere;
  white-space: normal;
}

.shut-out {
  margin-bottom: 0.5rem;
  padding: 0.7rem 0.8rem;
  border-radius: var(--radius);
  background: var(--lost-wash);
}

.shut-out h3 button { color: var(--lost); font: inherit; text-align: start; white-space: normal }

.side .rivals {
  display: grid;
  grid-template-columns: 1fr 1fr;
  gap: 0.3rem 0.5rem;
  margin-top: 0.4rem;
}

/* A long list is much quicker to draw if those far down wait until they're scrolled to. */
.shut-out:nth-of-type(n + 21) .rivals:has(li) {
  content-visibility: auto;
  contain-intrinsic-block-size: auto 3rem;
}

.rivals li { display: flex; align-items: start; gap: 0.4rem; overflow-wrap: anywhere }

.changes li {
  display: flex;
  align-items: center;
  gap: 0.5rem;
  padding: 0.35rem 0;
  border-top: 1px solid var(--rule);
}

.changes .what { flex: 1; min-width: 0; overflow-wrap: anywhere }
.changes small { display: block; color: var(--muted-foreground) }

.shift { display: inline-flex; flex: none; align-items: center; gap: 0.3rem }
.shift .arrow { color: var(--muted-foreground) }

.shift .keys:first-child kbd {
  border-style: dashed;
  background: none;
  color: var(--muted-foreground);
}

.side .preview h3 { margin: 1rem 0 0.25rem }
.side .verdict { font-size: 0.95rem }

.tag { flex: none; font-size: 0.72rem; font-weight: 600 }
.tag.lost { color: var(--lost) }
.tag.changed { color: var(--changed) }
.tag.kept { color: var(--kept) }

.crowded + .crowded { margin-top: 0.9rem }

.suggestion {
  display: flex;
  justify-content: start;
  align-items: center;
  gap: 0.6rem;
  width: 100%;
  margin-top: 0.35rem;
  padding: 0.4rem 0.6rem;
  border: 1px solid var(--rule);
  border-radius: var(--radius);
  text-align: start;
}

.suggestion:hover, .suggestion:focus-visible {
  border-color: var(--primary-text);
  background: var(--proposed-wash);
}

.suggestion svg { flex: none; color: var(--primary-text) }
.suggestion span { min-width: 0; overflow-wrap: anywhere }
.suggestion small { display: block; color: var(--muted-foreground); font-size: 0.75rem }
.suggestion .loss { color: var(--lost) }
