// The dialog that adds a block, or changes one.
import ../rules/blocks { Block, BlockId, Kind, max_block_rows }
import ../rules/layouts { TabId }
import ../state/editors
import ../state/edits
import ../state/stage
import ../state/workspace
import ./dialogs { FormDialog }

pub view BlockForm(id: BlockId?, first_tab: TabId?) {
  var block = id.map(known => workspace.block(known))
    else Block { name: "", kind: :field, stamp: edits.new_stamp() }
  var tab: TabId? = first_tab

  fn choose_kind(kind: Kind) {
    if @block.rows == @block.kind.usual_rows { @block.rows = kind.usual_rows }
    @block.kind = kind
  }

  fn save() {
    (edited, chosen_tab) = (Block { ..@block, name: @block.name.trim() }, @tab)
    if not edits.change(it => it.save_block(id, edited, chosen_tab)) { return }
    editors.close()
    if chosen_tab is some(shown) { stage.show_tab(shown) }
  }

  <FormDialog
    title={if id is none { "New block" } else { "Edit block" }}
    can_save={not @block.name.is_blank()}
    on.save={save()}
  >
    <div class="segmented" role="group" aria-label="Kind">
      for kind in Kind.all {
        <button type="button" aria-pressed={kind == @block.kind} on.click={choose_kind(kind)}>
          {kind.label}
        </button>
      }
    </div>
    <label>"Label" <input maxlength="40" autofocus value={edit @block.name}/></label>
    if @block.kind != :button {
      <label>
        "Example text" <textarea rows="1" maxlength="400" value={edit @block.example}></textarea>
      </label>
    }
    <label>
      "Height: {Int(@block.rows).with_noun("row")}"
      <input
        type="range"
        aria-label="Height"
        min="1"
        max={max_block_rows}
        value={edit @block.rows}
      />
    </label>
    <label>
      "Tab"
      <select aria-label="Tab" value={edit @tab}>
        for choice in workspace.layout.tabs.sorted_by(it => it.pane) {
          <option value={choice.id}>
            "{workspace.layout.frame.pane_names()[choice.pane]} pane: {choice.name}"
          </option>
        }
        <option value="">"Not in this layout"</option>
      </select>
      <small>"The tab is for this layout alone. The rest is the same in all of them."</small>
    </label>
  </FormDialog>
}
