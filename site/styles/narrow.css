/* In a narrow window the report goes below the menus, and the other panels slide over the bottom. */
@media (max-width: 56rem) {
  .app { display: block; height: auto }
  .tagline { display: none }
  .masthead, .toolbar { padding-inline: 0.75rem }
  .masthead h1 { font-size: 1.3rem }
  .toolbar .languages { max-width: calc(100% - 3.5rem); overflow-x: auto }
  .toolbar .languages button { flex: none; padding-inline: 0.45rem }
  .overview .row { flex-wrap: nowrap }
  .add-menu { margin-inline-start: 0 }
  .board, .overview, .rehearsal { padding-inline: 0.75rem }
  .overview { max-height: 85dvh }
  .line { min-height: 2.4rem }

  .app > .side { width: auto; border-inline-start: 0; border-top: 1px solid var(--rule) }

  .app > .side:has(.inspector, .preview) {
    position: fixed;
    inset: auto 0 0;
    z-index: 2;
    max-height: 50dvh;
    border-radius: 1rem 1rem 0 0;
    box-shadow: 0 -6px 24px #0003;
  }

  .app > .side:has(.preview) { max-height: 28dvh; pointer-events: none }
  .app:has(.inspector, .preview) > main { padding-bottom: 50dvh }
}
