// How a block looks on the desktop.
import icons { Icon }
import ../rules/blocks { BlockId, Kind }
import ../state/advice
import ../state/workspace

pub table kind_icon(kind: Kind) -> icons.Drawing {
  :field  => icons.text_cursor_input
  :notes  => icons.sticky_note
  :button => icons.square_mouse_pointer
}

pub view BlockFace(id: BlockId) {
  block = workspace.block(id)
  is_marked = advice.preview is some(:blocks(one, other)) and (id == one or id == other)

  <span class="face" class.marked={is_marked} data-kind={block.kind} style.--rows={block.rows}>
    <span class="block-name"><Icon name={kind_icon(block.kind)}/><span>{block.name}</span></span>
    if block.kind != :button { <span class="example">{block.example}</span> }
  </span>
}
