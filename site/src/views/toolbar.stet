// The bar above the desktop.
import icons { Icon }
import widgets/menus { Menu, RadioItem }
import ../rules/frames { Desktop, Frame }
import ../rules/layouts { Layout }
import ../state/editors
import ../state/edits
import ../state/recorder
import ../state/stage
import ../state/workspace
import ./layout_menu { LayoutMenu }

pub view Toolbar() {
  <div class="bar" inert={recorder.is_recording}>
    <LayoutMenu/>
    <span class="note">"Drag any block to move it."</span>
    <DesktopMenu/>
    <FrameMenu/>
    <button on.click={editors.open(:new_block(stage.first_open_tab()))}>
      <Icon name={icons.plus}/>"Add a block"
    </button>
  </div>
}

view DesktopMenu() {
  <Menu aria-label="Desktop size" data-tip="The size of the agents’ desktop">
    view label() {
      <Icon name={icons.monitor}/>{workspace.workload.desktop.label()}
    }
    for desktop in Desktop.all {
      <RadioItem
        checked={desktop == workspace.workload.desktop}
        on.click={edits.change(it => it.set_desktop(desktop))}
      >
        {desktop.label()}
      </RadioItem>
    }
  </Menu>
}

view FrameMenu() {
  <Menu>
    view label() { <FrameIcon frame={workspace.layout.frame}/>"Panes" }
    for frame in Frame.all {
      <RadioItem checked={frame == workspace.layout.frame} on.click={choose_frame(frame)}>
        <FrameIcon frame={frame}/>{frame.label}
      </RadioItem>
    }
  </Menu>
}

// Each empty pane gets a tab, so that blocks can be dragged into it at once.
fn choose_frame(frame: Frame) {
  edits.change_layout(it => {
    it.set_frame(frame)
    for pane in 0..frame.panes {
      if it.first_tab(pane) is none { _ = it.add_tab("Untitled", pane) }
    }
  })
}

view FrameIcon(frame: Frame) {
  <svg class="frame-icon" viewBox="-40 -40 880 680" aria-hidden="true">
    for area in frame.areas(Layout(frame).splits, :svga) key area {
      <rect x={area.x} y={area.y} width={area.width} height={area.height}/>
    }
  </svg>
}
