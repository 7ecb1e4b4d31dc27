/* The masthead, the toolbar and the room that's left for the work. */
body { background: var(--desk) }

.app {
  display: grid;
  grid-template: "masthead masthead" auto "main side" minmax(0, 1fr) / minmax(0, 1fr) auto;
  height: 100dvh;
}

.masthead {
  grid-area: masthead;
  display: flex;
  flex-wrap: wrap;
  align-items: center;
  gap: 0.5rem 1rem;
  padding: 0.65rem 1.25rem;
  border-bottom: 1px solid var(--rule);
  background: var(--paper);
}

.masthead h1 { margin: 0; font-size: 1.5rem; font-weight: 600; letter-spacing: 0 }

.masthead h1 u {
  color: var(--primary-text);
  text-decoration-thickness: 2px;
  text-underline-offset: 4px;
}

.tagline { margin: 0.3rem 0 0; color: var(--muted-foreground); font-size: 0.875rem }

.actions {
  display: flex;
  flex-wrap: wrap;
  align-items: center;
  gap: 0.25rem;
  margin-inline-start: auto;
}

.app > main { grid-area: main; display: flex; flex-direction: column; min-height: 0 }

.unreadable { margin: 0.75rem 1.25rem 0 }

.toolbar {
  display: flex;
  flex-wrap: wrap;
  align-items: center;
  gap: 0.5rem 1rem;
  padding: 0.75rem 1.25rem;
}

.count {
  min-width: 1.1rem;
  padding-inline: 0.25rem;
  border-radius: 1rem;
  background: var(--lost);
  color: var(--paper);
  font-size: 0.7rem;
  font-weight: 700;
  line-height: 1.1rem;
}

.toolbar [role="tablist"] { margin: 0 }
.screen { display: flex; flex: 1; flex-direction: column; min-height: 0; margin: 0; padding: 0 }

.overview {
  display: flex;
  flex-direction: column;
  gap: 0.6rem;
  min-height: 0;
  padding: 0 1.25rem 1.25rem;
}

.overview > :last-child {
  min-height: 0;
  margin-inline: 0;
  border: 1px solid var(--rule);
  border-radius: var(--radius);
  background: var(--paper);
}

.overview td { padding-block: 0.1rem }
.overview td:has(.line) { padding-inline: 0.3rem }
.overview .line { justify-content: start; gap: 0.45rem }
.overview .line .keys { order: -1; min-width: 2.5rem; margin: 0 }
