dialog h2 { font: 600 1.35rem var(--font-heading); letter-spacing: 0 }
dialog > footer { display: flex; justify-content: end; gap: 0.5rem; margin-top: 1rem }

.setup { width: min(30rem, 94vw) }

.setup .named {
  display: grid;
  grid-auto-flow: dense;
  grid-template-columns: minmax(0, 1fr) 2.25rem;
  gap: 0.25rem;
  margin: 0.3rem 0 0;
}

.setup .named input { width: 100% }
.setup .named > button { grid-column: 2 }

.switch {
  margin: 0.75rem 0;
  padding: 0.3rem 0.6rem 0.6rem;
  border-radius: var(--radius);
  background: var(--desk);
}

.switch > .named input { font-weight: 600 }
.switch-states { margin-inline-start: 1.5rem }

dialog.outline { width: min(44rem, 94vw); max-width: none }
dialog.outline > footer { flex-wrap: wrap }

dialog.outline textarea {
  width: 100%;
  height: 16rem;
  max-height: none;
  field-sizing: fixed;
  font: 0.85rem/1.5 ui-monospace, "DejaVu Sans Mono", monospace;
  white-space: pre;
}
