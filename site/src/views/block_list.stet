// Lists of blocks that can be dragged: a tab's, and the shelf of those that have been deleted.
import icons { Icon }
import extra/sortable
import ../rules/blocks { BlockId }
import ../rules/layouts { Tab }
import ../state/editors
import ../state/edits
import ../state/moving
import ../state/stage
import ../state/workspace
import ./block_face { BlockFace }

pub view BlockList(tab: Tab) {
  if workspace.layout.blocks_on(tab.id).is_empty() and moving.board.planned is none {
    <div class="invitation muted">
      "Drag a block to this tab, or make one."
      <button aria-label="New block on {tab.name}" on.click={editors.open(:new_block(tab.id))}>
        <Icon name={icons.plus}/>"New block"
      </button>
    </div>
  }
  <sortable.Column
    class="blocks"
    class.astray={moving.is_gap_astray}
    board={moving.board}
    index={moving.list_of(tab.id)}
    label={tab.name}
  >
    view row(id) {
      <BlockFace id={id}/>
      <span class="tools">
        <PinTool id={id}/>
        <Tool verb="Edit" id={id} icon={icons.pencil} on.click={editors.open(:edit_block(id))}/>
        <Tool
          verb="Delete"
          id={id}
          icon={icons.trash_2}
          on.click={edits.change_layout(it => it.delete(id))}
        />
      </span>
    }
  </sortable.Column>
}

pub view Shelf() {
  <section id="shelf" class="panel">
    <header><h2>"Not in this layout"</h2></header>
    <div class="tray" class.target={moving.target == :shelf}>
      if moving.board.rows(moving.shelf_list).is_empty() {
        <p class="note">"Deleted blocks wait here, so you can drag them back."</p>
      }
      <sortable.Column
        class="blocks"
        class.astray={moving.is_gap_astray}
        board={moving.board}
        index={moving.shelf_list}
        label="Deleted blocks"
      >
        view row(id) {
          <BlockFace id={id}/>
          <span class="tools">
            <Tool verb="Edit" id={id} icon={icons.pencil} on.click={editors.open(:edit_block(id))}/>
            if not workspace.layout.tabs.is_empty() {
              <Tool verb="Put back" id={id} icon={icons.plus} on.click={put_back(id)}/>
            }
            if not workspace.project.is_in_use(id) {
              <Tool
                verb="Discard"
                id={id}
                icon={icons.x}
                on.click={edits.change(it => it.discard_block(id))}
              />
            }
          </span>
        }
      </sortable.Column>
    </div>
  </section>
}

fn put_back(id: BlockId) {
  tab = stage.first_open_tab() else return
  edits.change_layout(it => it.place_on_top(id, tab))
}

view PinTool(id: BlockId) {
  is_pinned = workspace.layout.is_pinned(id)

  <Tool
    verb={if is_pinned { "Unpin" } else { "Pin" }}
    id={id}
    icon={if is_pinned { icons.pin_off } else { icons.pin }}
    on.click={edits.change_layout(it => it.set_pins([id], not is_pinned))}
  />
}

view Tool(verb: Str, id: BlockId, icon: icons.Drawing, on.click) {
  <button
    class="plain"
    aria-label="{verb} {workspace.block(id).name}"
    data-tip={verb}
    on.click={on.click()}
  >
    <Icon name={icon}/>
  </button>
}
