// The family tree as a list, which can be read out and used by keyboard.
import browser
import extra/tree_view
import extra/viewers/trees
import ./rules/chronicle { Chronicle }
import ./rules/story
import ./tree/layout { Tree }

// A tree_view scrolls the page to its selection, which would pull the picture from under a finger.
// So it's given none, and the chosen flame's row is opened and marked here.
pub view FlameList(chronicle: Chronicle, drawing: Tree, edit chosen: Int) {
  live outline = outline_of(chronicle, drawing.flames())
  var open = List<Text>()

  // Whether a flame has been chosen since the list was last used.
  var is_behind = true
  live list = tree_view.tree(
    @outline,
    open: @open,
    selects_branches: true,
    on.open: @open = value,
    on.select: @chosen = value.to_int() else panic("an item's id is its flame's number"),
  )

  task follow_choice {
    restart on @chosen

    @is_behind = true
    already_open = Set.of(@open)
    for ancestor in chronicle.lineage(@chosen)[1..] {
      if not already_open.has("{ancestor}") { @open.push("{ancestor}") }
    }
  }

  fn catch_up() {
    if not @is_behind { return }
    @is_behind = false
    @list.go_to(trees.find(@outline, "{@chosen}") else panic("the chosen flame is listed"))
  }

  // The keys go on from the chosen flame, so this hears them before the list does. Ctrl or Command
  // may be held to zoom the picture.
  fn hear_keys(rows: Element) {
    rows.on_keydown(key => if not (key.ctrl_key or key.meta_key) { catch_up() }, capture: true)
  }

  <details>
    <summary>"Every flame, as a list"</summary>
    <tree_view.Rows
      tree={@list}
      label="Flames"
      class.names-nights={chronicle.chapters.size > 1}
      on.mount={hear_keys(element)}
      on.keyup.tab={catch_up()}
      on.click={@is_behind = false}
    >
      view row(it) {
        row = tree_view.Row { ..it, is_selected: it.id == "{@chosen}" }
        <tree_view.TreeRow tree={@list} row={row}><tree_view.Label row={row}/></tree_view.TreeRow>
      }
    </tree_view.Rows>
  </details>
}

// It's built from flat records, since nested items are cut off at 200 generations.
fn outline_of(chronicle: Chronicle, shown: [Int]) -> trees.Tree {
  trees.from_records(
    shown,
    id => trees.Item {
      id: "{id}",
      label: chronicle.owner_of_flame(id).title(),
      detail: story.moment(chronicle, chronicle.flames[id].born),
    },
    id => chronicle.flames[id].parent.map(parent => "{parent}"),
  )
}
