// Draws whichever dialog is open.
import widgets/dialog
import ../state/editors
import ../state/edits
import ../state/stage
import ../state/workspace
import ./block_form { BlockForm }
import ./costs_form { CostsForm }
import ./help { Help }
import ./requirement_form { RequirementForm }

pub view Dialogs() {
  editor = editors.current else return

  match editor {
    :new_block(tab) => <BlockForm id={none} first_tab={tab}/>
    :edit_block(id) => <BlockForm id={id} first_tab={workspace.layout.tab_of(id)}/>
    :help => <Help/>
    :costs => <CostsForm/>
    :requirement(original) => <RequirementForm original={original}/>
    :rename_layout => <NameForm
      title="Rename layout"
      first_name={workspace.layout_name}
      on.save={if edits.change(it => it.rename_layout(value)) { editors.close() }}
    />
    :new_tab(pane) => <NameForm title="New tab" on.save={add_tab(value, pane)}/>
    :rename_tab(tab) => <NameForm
      title="Rename tab"
      first_name={tab.name}
      on.save={if edits.change_layout(it => it.rename_tab(tab.id, value)) { editors.close() }}
    />
  }
}

fn add_tab(name: Str, pane: Size) {
  if not edits.change_layout(it => _ = it.add_tab(name, pane)) { return }
  editors.close()
  if workspace.layout.tabs.last() is some(added) { stage.show_tab(added.id) }
}

// A save can be refused, so it's for `on.save` to close the dialog once one has gone through.
pub view FormDialog(title: Str, can_save: Bool = true, children: view(), on.save) {
  // Unlike a Dialog, this ignores a click outside.
  <dialog.AlertDialog role="dialog" aria-label={title} on.close={editors.close()}>
    <form on.submit={on.save()}>
      <h2>{title}</h2>
      children()
      <footer>
        <button type="button" on.click={editors.close()}>"Cancel"</button>
        <button class="primary" disabled={not can_save}>"Done"</button>
      </footer>
    </form>
  </dialog.AlertDialog>
}

view NameForm(title: Str, first_name: Str = "", on.save: Text) {
  var name: Text = first_name

  <FormDialog title={title} can_save={not @name.is_blank()} on.save={on.save(@name.trim())}>
    <label>"Title" <input maxlength="40" autofocus value={edit @name}/></label>
  </FormDialog>
}
