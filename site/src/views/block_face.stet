// How a block looks on the desktop.
import icons { Icon }
import ../rules/blocks { BlockId, Kind }
import ../state/workspace

pub table kind_icon(kind: Kind) -> icons.Drawing {
  :field  => icons.text_cursor_input
  :notes  => icons.sticky_note
  :button => icons.square_mouse_pointer
}

pub view BlockFace(id: BlockId) {
  block = workspace.block(id)

  <span class="face" data-kind={block.kind} style.--rows={block.rows}>
    <span class="block-name"><Icon name={kind_icon(block.kind)}/><span>{block.name}</span></span>
    if block.kind != :button { <span class="example">{block.example}</span> }
  </span>
}
