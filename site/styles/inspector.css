/* The details of the item that's selected. */
.inspector { outline: none }

.inspector > header {
  display: flex;
  align-items: start;
  justify-content: space-between;
  gap: 0.5rem;
}

.inspector > header h2 { margin: 0.25rem 0 0; overflow-wrap: anywhere }
.side .inspector section { margin-top: 1.1rem }
.inspector .delete { margin-top: 1.4rem; color: var(--lost) }

.picker {
  display: grid;
  grid-template-columns: repeat(auto-fill, minmax(3.6rem, 1fr));
  gap: 0.35rem;
  margin-top: 0.5rem;
}

.picker button {
  display: grid;
  padding: 0.3rem 0.2rem;
  border: 1px solid var(--rule);
  border-bottom-width: 3px;
  border-radius: var(--radius);
  line-height: 1.25;
  text-align: center;
}

.picker strong { font-size: 1.15rem }

.picker small {
  overflow: hidden;
  color: inherit;
  font-size: 0.68rem;
  text-overflow: ellipsis;
  white-space: nowrap;
}

.picker button:hover { border-color: var(--primary-text) }
.picker .held { background: var(--desk); color: var(--muted-foreground) }

.picker .current {
  border-color: var(--primary-text);
  background: var(--proposed-wash);
  color: var(--primary-text);
}

.picker [aria-pressed="true"] { background: var(--primary); color: var(--primary-foreground) }

.translation {
  display: grid;
  grid-auto-flow: dense;
  grid-template-columns: 4.5rem minmax(0, 1fr) minmax(3.9rem, auto);
  align-items: center;
  gap: 0.2rem 0.5rem;
  margin-top: 0.4rem;
}

.translation > span:first-child { font-size: 0.85rem; overflow-wrap: anywhere }
.translation .keys { grid-column: 3; justify-self: end }
.translation input { width: 100%; min-width: 0 }
.refusal { grid-column: 1 / -1; color: var(--lost) }

.settings {
  display: grid;
  grid-template-columns: 4.5rem minmax(0, 1fr);
  align-items: center;
  gap: 0.4rem 0.5rem;
  padding-top: 1.1rem;
  border-top: 1px solid var(--rule);
  font-size: 0.85rem;
}

.settings > label { display: contents; font-size: inherit; font-weight: 400 }
.settings select, .settings > label > input { grid-column: 2; width: 100% }

.states { display: flex; flex-wrap: wrap; grid-column: 2; align-items: center; gap: 0.3rem 0.9rem }
.states .link { font-size: 0.8rem }
