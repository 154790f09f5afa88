// How a block looks on the desktop.
import icons { Icon }
import ../rules/blocks { BlockId, Kind }
import ../rules/findings { Finding }
import ../rules/requirements { Requirement }
import ../state/advice
import ../state/workspace

pub table kind_icon(kind: Kind) -> icons.Drawing {
  :field  => icons.text_cursor_input
  :notes  => icons.sticky_note
  :button => icons.square_mouse_pointer
}

pub table requirement_icon(requirement: Requirement) -> icons.Drawing {
  :in_sight(_)    => icons.eye
  :together(_, _) => icons.link
}

pub view BlockFace(id: BlockId) {
  block = workspace.block(id)
  uses = workspace.workload.uses_a_day(id)
  is_marked = advice.preview is some(swap) and swap.trades(id)

  <span class="face" class.marked={is_marked} data-kind={block.kind} style.--rows={block.rows}>
    <span class="title">
      <Icon name={kind_icon(block.kind)}/>
      <span class="block-name">{block.name}</span>
      if uses > 0 {
        <span class="uses" data-tip="Times used in a day">"{uses.with_commas()}×"</span>
      }
      for finding in workspace.checklist {
        if finding.requirement.blocks().has(id) { <RequirementMark finding={finding}/> }
      }
      if workspace.layout.is_pinned(id) {
        <span class="mark pin" role="img" aria-label="Pinned" data-tip="Pinned">
          <Icon name={icons.pin}/>
        </span>
      }
    </span>
    if block.kind != :button { <span class="example">{block.example}</span> }
  </span>
}

view RequirementMark(finding: Finding) {
  group: Text? = if finding.requirement is :together(name, _) { name } else { none }
  label = group.map(name => "Together as {name}") else "In sight"

  <span
    class="mark"
    class.sight={group is none}
    class.broken={not finding.is_met}
    role="img"
    aria-label="{label}: {finding.verdict()}"
    data-tip={if group is none { "In sight" } else { "Together" }}
  >
    <Icon name={requirement_icon(finding.requirement)}/>
    if group is some(name) { <span class="group-name">{name}</span> }
  </span>
}
