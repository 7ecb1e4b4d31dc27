/* A merge's preview. Its lists scroll between a title and buttons that stay in view. */
dialog.merge[open] {
  display: flex;
  flex-direction: column;
  width: min(44rem, 96vw);
  max-width: none;
  max-height: 94dvh;
}

.merge > footer { flex-wrap: wrap }
.merge .back { margin-inline-end: auto }

.forecast { min-height: 0; overflow-y: auto; font-size: 0.9rem; overflow-wrap: anywhere }
.forecast h3 { margin: 1.25rem 0 0.4rem; font: 600 1.1rem var(--font-heading) }
.forecast details { margin: 0 0 0.35rem; padding: 0; border: 0 }

.forecast summary, .forecast .fact {
  padding: 0.45rem 0.7rem;
  border-radius: var(--radius);
  background: var(--desk);
  font-weight: 600;
}

.forecast summary { position: sticky; top: 0; z-index: 1; margin: 0; outline-offset: -2px }
.forecast .fact { margin: 0 0 0.35rem }
.forecast .removed summary { background: var(--lost-wash) }

.forecast .changes { margin: 0; padding: 0 0.7rem; list-style: none }
.forecast .changes > li { flex-wrap: wrap; gap: 0.1rem 0.6rem; margin: 0 }
.forecast .changes > li:first-child { border-top: 0 }
.forecast .changes .what { flex: 1 1 auto }
.forecast .tag svg { margin-inline-end: 0.2rem }

.forecast .changes > li:has(button) > .what { flex-basis: 0 }
.choosing { flex-basis: 100%; min-width: 0; margin: 0.3rem 0 }
.choosing input { width: 100% }
.choosing [role="listbox"] { max-height: 12rem; overflow-y: auto }
.choosing [role="option"] { white-space: normal }

.barred { margin-bottom: 0.75rem }
.barred ul { margin: 0; padding-inline-start: 1.1rem; color: var(--lost) }
.barred p { margin: 0.5rem 0 0 }
