// The Design menu, which has the ways to get a design in and out of the page, and its dialogs.
import icons { Icon }
import widgets/menus
import ./downloads { download_outline, save_a_copy }
import ./files { OpenDialog }
import ./merging { MergeDialog }
import ./pasting { OutlineDialog, UnsavedOutline }
import ./prompts
import ./replacing { ReplaceDialog, load_sample, start_from_nothing }

pub view DesignMenu() {
  <menus.Menu class="ghost" aria-label="Design">
    view label() { "Design" <Icon name={icons.chevron_down}/> }
    <menus.MenuItem on.click={prompts.show(:outline)}>"Paste an outline…"</menus.MenuItem>
    <menus.MenuItem on.click={download_outline()}>"Download the outline"</menus.MenuItem>
    <menus.MenuItem on.click={prompts.show(:file)}>"Open a saved design…"</menus.MenuItem>
    <menus.MenuItem on.click={save_a_copy()}>"Save a copy"</menus.MenuItem>
    <hr/>
    <menus.MenuItem on.click={start_from_nothing()}>"Start from nothing"</menus.MenuItem>
    <menus.MenuItem on.click={load_sample()}>"Load the sample"</menus.MenuItem>
  </menus.Menu>
}

pub view DesignDialogs() {
  match prompts.current {
    some(:outline) => <OutlineDialog/>
    some(:file) => <OpenDialog/>
    some(:replace(incoming)) => <ReplaceDialog incoming={incoming}/>
    some(:merge(outline, way)) => <MergeDialog text={outline} way={way}/>
    none => {}
  }
  <UnsavedOutline/>
}
