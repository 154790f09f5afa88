// The dialog that adds a requirement, or changes one.
import text_search
import widgets/combobox { MultiSelect, Option }
import ../rules/blocks { BlockId, BlockRef }
import ../rules/findings { title }
import ../rules/requirements { Requirement }
import ../state/editors
import ../state/edits
import ../state/workspace
import ./dialogs { FormDialog }

pub view RequirementForm(original: Requirement?) {
  var is_group = original is some(:together(_, _))
  var name: Text = if original is some(:together(was, _)) { was } else { "" }
  var picks: List<BlockRef> = (original?.blocks() else []).map(id => workspace.block_ref(id))

  live blocks = @picks.filter(it => workspace.still_has(it)).map(it => it.id)
  live wanted: Requirement? = if @is_group {
    Requirement.together(@name.trim(), @blocks)
  } else {
    @blocks.first().map(block => Requirement.in_sight(block))
  }

  live clash: Requirement? = if @wanted is some(wanted) {
    workspace.project.clash_with(wanted, original)
  } else {
    none
  }

  live is_complete = if @is_group {
    @blocks.size >= 2 and not @name.is_blank()
  } else {
    @wanted is not none
  }

  fn choose(chosen: [BlockId]) { @picks = chosen.map(id => workspace.block_ref(id)) }

  fn save() {
    requirement = copy (@wanted else return)
    if edits.change(it => it.save_requirement(requirement, original: original)) { editors.close() }
  }

  <FormDialog
    title={if original is none { "New requirement" } else { "Change requirement" }}
    can_save={@is_complete and @clash is none}
    on.save={save()}
  >
    <div class="segmented" role="group" aria-label="Kind">
      <button type="button" aria-pressed={not @is_group} on.click={@is_group = false}>
        "In sight"
      </button>
      <button type="button" aria-pressed={@is_group} on.click={@is_group = true}>"Together"</button>
    </div>
    if @is_group {
      <label>"Group’s name" <input maxlength="40" autofocus value={edit @name}/></label>
      <MembersField members={@blocks} original={original} on.change={choose(value)}/>
    } else {
      <BlockField block={@blocks.first()} original={original} on.change={choose([value])}/>
    }
    if @blocks.size < @picks.size {
      <p class="alert warning" role="status">
        "This leaves out {(@picks.size - @blocks.size).with_noun("block")} that another browser tab has removed."
      </p>
    }
    if @clash is some(other) {
      <p class="alert warning" role="status">
        "{title(workspace.workload, other)} is already required"
        if @is_group { ", and a block can be in only one group." } else { "." }
      </p>
    }
  </FormDialog>
}

view BlockField(block: BlockId?, original: Requirement?, on.change: BlockId) {
  <label>
    "Block"
    <select
      aria-label="Block"
      autofocus
      value={block}
      on.change={if value is some(id) { on.change(id) }}
    >
      <option value="" disabled>"Choose a block"</option>
      for id, choice in workspace.workload.blocks {
        if id == block or workspace.project.clash_with(:in_sight(id), original) is none {
          <option value={id}>{choice.name}</option>
        }
      }
    </select>
    <small>"A call’s first step must reach it with no tab change and no scrolling."</small>
  </label>
}

view MembersField(members: [BlockId], original: Requirement?, on.change: List<BlockId>) {
  var search = ""

  live choices = workspace.workload.blocks.keys().filter(id => {
    text_search.contains(workspace.block(id).name, @search)
      and workspace.project.clash_with(:together("", [id]), original) is none
  })

  <div class="members">
    <label for="members">"Blocks"</label>
    <MultiSelect
      id="members"
      chosen={members.map(id => option(id))}
      options={@choices.map(id => option(id))}
      no_options="No other block matches, unless it’s already in a group."
      on.search={@search = value}
      on.change={on.change(
        value.map(it => it.value.to_int() else panic("an option is a block’s id"))
      )}
    />
    <small class="note">
      "Two or more, which must be on one tab with no other between them. A block can be in only one group."
    </small>
  </div>
}

fn option(id: BlockId) -> Option { Option { value: "{id}", label: workspace.block(id).name } }
