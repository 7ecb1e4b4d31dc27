import ./board { Board }
import ./report { Report }
import ./workspace

view Page() {
  <div class="app">
    <header class="masthead">
      <h1><u>"A"</u>" " <u>"L"</u>"etter for " <u>"E"</u>"very " <u>"C"</u>"ommand"</h1>
    </header>
    <main>
      <div class="toolbar"><LanguagePicker/></div>
      <Board/>
    </main>
    <aside class="side" aria-label="Details"><Report/></aside>
  </div>
}

view LanguagePicker() {
  <div class="segmented languages" role="group" aria-label="Language">
    for at, language in workspace.draft.languages {
      missing = workspace.keymaps[at].unlettered().size
      <button
        aria-label={language.name}
        aria-pressed={language.id == workspace.language}
        on.click={workspace.choose_language(language.id)}
      >
        {language.name}
        if missing > 0 {
          <span class="count" title="{missing} without a letter">"{missing}"</span>
        }
      </button>
    }
  </div>
}
