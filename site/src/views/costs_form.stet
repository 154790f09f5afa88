// The dialog that says how long each kind of effort takes.
import ../state/editors
import ../state/edits
import ../state/workspace
import ./dialogs { FormDialog }

pub view CostsForm() {
  var costs = workspace.workload.costs

  fn save() {
    chosen = copy @costs
    if edits.change(it => it.set_costs(chosen)) { editors.close() }
  }

  <FormDialog title="How effort is weighed" on.save={save()}>
    <p class="muted">
      "The three counts are added up as time, in milliseconds. These begin as rough guesses, so raise any that’s slow on your desktops."
    </p>
    <label>
      "A tab change" <input inputmode="numeric" required value={edit @costs.tab_change}/>
    </label>
    <label>
      "A row of scrolling" <input inputmode="numeric" required value={edit @costs.row_scrolled}/>
    </label>
    <label>
      "1,000 pixels of pointer travel"
      <input inputmode="numeric" required value={edit @costs.thousand_pixels}/>
    </label>
  </FormDialog>
}
