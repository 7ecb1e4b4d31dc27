// The design and its outline, as files to keep.
import browser
import json
import ./rules/outline { outline_of }
import ./workspace

pub fn save_a_copy() {
  Files.download(File([json.encode(workspace.design)], "menus.json"))
}

pub fn download_outline() {
  Files.download(File([outline_of(workspace.draft)], "menus.txt"))
}
