// The requirements, and whether the current layout meets each.
import icons { Icon }
import ../rules/findings { Finding, title }
import ../state/editors
import ../state/edits
import ../state/workspace
import ./block_face { requirement_icon }
import ./controls { IconButton }

pub view RequirementList() {
  <section id="requirements" class="panel">
    <header>
      <h2>"Requirements"</h2>
      <button
        class="small"
        aria-label="Add a requirement"
        disabled={workspace.workload.blocks.is_empty()}
        on.click={editors.open(:requirement(none))}
      >
        <Icon name={icons.plus}/>"Add"
      </button>
    </header>
    if workspace.checklist.is_empty() {
      <p class="note">
        "Say which blocks must be in sight or together, and no swap will undo that."
      </p>
    }
    <ul class="tiles">
      for finding in workspace.checklist { <RequirementTile finding={finding}/> }
    </ul>
  </section>
}

view RequirementTile(finding: Finding) {
  name = title(workspace.workload, finding.requirement)

  <li class="requirement" class.broken={not finding.is_met}>
    <Icon name={requirement_icon(finding.requirement)}/>
    <b class="requirement-name">{name}</b>
    <IconButton
      class="small"
      label="Change {name}"
      icon={icons.pencil}
      on.click={editors.open(:requirement(finding.requirement))}
    />
    <IconButton
      class="small"
      label="Remove {name}"
      icon={icons.trash_2}
      on.click={edits.change(it => it.remove_requirement(finding.requirement))}
    />
    <p class="note">
      <b class={if finding.is_met { "success" } else { "danger" }}>
        "{finding.verdict()}. "
      </b>
      {finding.reason}
    </p>
  </li>
}
