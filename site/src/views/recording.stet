// Recording a call by clicking through it.
import icons
import extra/sortable { Sortable }
import ../rules/effort { PerDay }
import ../rules/layouts { Tab }
import ../state/per_day { give_range }
import ../state/recorder
import ../state/workspace
import ./block_face { BlockFace }
import ./controls { IconButton }
import ./step_strip { StepLabel }

pub view BlockButtons(tab: Tab) {
  for id in workspace.layout.blocks_on(tab.id) {
    <button
      class="plain block-button"
      aria-label="Use {workspace.block(id).name}"
      on.click={recorder.add_step(id)}
    >
      <BlockFace id={id}/>
    </button>
  }
}

pub view RecordingForm() {
  var name: Text = recorder.original?.name else ""
  var per_day: PerDay? = recorder.original?.per_day else 10

  fn save() {
    recorder.finish(
      if @name.is_blank() { "Unnamed call" } else { @name.trim() },
      @per_day else return,
    )
  }

  <form class="strip panel" on.submit={save()}>
    <div class="fields">
      <span class="status danger">"Recording"</span>
      <input
        class="name"
        aria-label="Name of the call"
        placeholder="What’s the call about?"
        maxlength="60"
        autofocus
        value={edit @name}
      />
      <label>
        <input
          aria-label="Times a day"
          inputmode="numeric"
          required
          value={edit @per_day}
          on.invalid={
            event.prevent_default()
            give_range("Times a day")
          }
        />
        "a day"
      </label>
      <button type="button" class="ghost" on.click={recorder.cancel()}>"Cancel"</button>
      <button class="primary" disabled={recorder.steps.is_empty()}>"Save call"</button>
    </div>
    if recorder.steps_left_out > 0 {
      <p class="alert warning" role="status">
        "This recording leaves out {recorder.steps_left_out.with_noun("step")} on blocks that another browser tab has removed."
      </p>
    }
    if recorder.steps.is_empty() {
      <p class="muted">
        "Click the blocks in the order that an agent uses them. Change tabs and scroll as much as you like, since only the blocks are recorded."
      </p>
    } else {
      <RecordedSteps/>
    }
  </form>
}

view RecordedSteps() {
  <Sortable
    class="recorded"
    label="Steps"
    flow={:across}
    items={recorder.steps}
    id={step => step.id}
    name={step => workspace.block(step.block.id).name}
    on.move={recorder.move_step(value)}
  >
    view row(step) {
      at = recorder.steps.find(step) else return
      <StepLabel number={at + 1} block={step.block.id} move={recorder.moves.get(at)}/>
      <IconButton
        class="small"
        label="Remove step {at + 1}"
        icon={icons.x}
        on.click={recorder.remove_step(step.id)}
      />
    }
  </Sortable>
}
