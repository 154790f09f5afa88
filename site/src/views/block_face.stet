// How a block looks on the desktop.
import icons { Icon }
import ../rules/blocks { BlockId, Kind }
import ../state/advice
import ../state/workspace

pub table kind_icon(kind: Kind) -> icons.Drawing {
  :field  => icons.text_cursor_input
  :notes  => icons.sticky_note
  :button => icons.square_mouse_pointer
}

pub view BlockFace(id: BlockId) {
  block = workspace.block(id)
  uses = workspace.workload.uses_a_day(id)
  is_marked = advice.preview is some(:blocks(one, other)) and (id == one or id == other)

  <span class="face" class.marked={is_marked} data-kind={block.kind} style.--rows={block.rows}>
    <span class="title">
      <Icon name={kind_icon(block.kind)}/>
      <span class="block-name">{block.name}</span>
      if uses > 0 {
        <span class="uses" data-tip="Times used in a day">"{uses.with_commas()}×"</span>
      }
      if workspace.layout.is_pinned(id) {
        <span class="mark pin" role="img" aria-label="Pinned" data-tip="Pinned"><Icon name={icons.pin}/></span>
      }
    </span>
    if block.kind != :button { <span class="example">{block.example}</span> }
  </span>
}
