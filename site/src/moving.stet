// Dragging items within a menu, or from one menu to another.
import extra/sortable
import ./rules/draft { Item }
import ./rules/edits { Edit, Move }
import ./rules/rows { Id }
import ./workspace

live menus = workspace.draft.items.filter(item => item.kind == :menu).map(item => item.id)
live lists = @menus.map(menu => workspace.draft.children(menu))

pub live board =
  sortable.board(@lists, item => item.id, item => name_of(item), on.move: drop(value))

// What a drop would do now. The place within a menu makes no difference to the letters, so it's
// left out, and they're only worked out again when the drag reaches another menu.
pub live pending: Edit? =
  @board.planned.map(move => Edit.move(Move { item: move.id, parent: @menus[move.to.list] }))

pub fn list_of(menu: Id) -> Size? { @menus.find(menu) }

pub fn name_of(item: Item) -> Text {
  if item.kind == :divider { "Divider" } else { workspace.draft.label(item.id, workspace.language) }
}

fn drop(move: sortable.Move<Id>) {
  workspace.make(:move(Move { item: move.id, parent: @menus[move.to.list], before: move.before }))
}
