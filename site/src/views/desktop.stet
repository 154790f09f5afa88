// The virtual desktop, drawn to scale.
import widgets/tabs
import ../rules/frames { Area, row_height }
import ../rules/layouts { Tab }
import ../rules/screens { tab_width }
import ../state/advice
import ../state/moving
import ../state/playback
import ../state/recorder
import ../state/stage
import ../state/workspace
import ./block_list { BlockList }
import ./dividers { Dividers }
import ./pane_menu { PaneMenu }
import ./recording { BlockButtons }
import ./route { Route }

pub view VirtualDesktop() {
  (desktop, names) = (workspace.workload.desktop, workspace.layout.frame.pane_names())

  <div
    class="monitor"
    class.recording={recorder.is_recording}
    style.--width={desktop.width}
    style.--height={desktop.height}
  >
    <div id="desktop" class.playing={playback.play.running} style.--row-height={row_height}>
      for pane, area in workspace.areas key pane {
        <Pane pane={pane} name={names[pane]} area={area}/>
      }
      if not recorder.is_recording { <Dividers/> }
      <Route moves={if recorder.is_recording { recorder.moves } else { playback.moves_shown }}/>
    </div>
  </div>
}

view Pane(pane: Size, name: Str, area: Area) {
  live pane_tabs = workspace.layout.tabs_in(pane)

  <section
    id="pane-{pane}"
    class="pane"
    class.target={
      moving.target is some(:title(id) | :pane(id)) and @pane_tabs.any(it => it.id == id)
    }
    style.--x={area.x}
    style.--y={area.y}
    style.--pane-width={area.width}
    style.--pane-height={area.height}
    style.--visible-rows={area.visible_rows()}
    style.--tab-width={tab_width(area, @pane_tabs.size)}
  >
    <header>
      if stage.open_tab(pane) is some(open) {
        <tabs.Tabs
          id="tabs-{pane}"
          aria-label="{name} pane’s tabs"
          items={@pane_tabs}
          selected={open}
          on.select={stage.show_tab(value.id)}
        >
          view label(tab) {
            <TabName tab={tab}/>
          }
        </tabs.Tabs>
      }
      if not recorder.is_recording { <PaneMenu pane={pane} name={name}/> }
    </header>
    if stage.open_tab(pane) is some(open) {
      <tabs.Panel
        id="tabs-{pane}"
        class="tab-panel"
        key={(workspace.project.current, recorder.is_recording)}
      >
        // Shut tabs are only hidden, since a drag is canceled if the list that it began in goes.
        for tab in @pane_tabs {
          <Rows tab={tab} room={area.visible_rows()} is_open={tab.id == open.id}/>
        }
      </tabs.Panel>
    } else {
      <p class="hint">"This pane is empty. Add a tab from its menu."</p>
    }
  </section>
}

view Rows(tab: Tab, room: Int, is_open: Bool) {
  live rows = workspace.layout.blocks_on(tab.id).sum(id => Int(workspace.block(id).rows))
  live rows_below = @rows - room - stage.top_row(tab.id)

  task start_at_top { stage.forget_scroll(tab.id) }

  <div
    id="rows-{tab.id}"
    class="rows"
    class.shut={not is_open}
    on.scroll={stage.note_scroll(tab.id, event.top)}
  >
    if recorder.is_recording { <BlockButtons tab={tab}/> } else { <BlockList tab={tab}/> }
  </div>
  if is_open and @rows_below > 0 {
    <span class="rows-below" data-part="scrolling">"↓ {@rows_below.with_noun("more row")}"</span>
  }
}

view TabName(tab: Tab) {
  is_marked = advice.preview is some(swap) and workspace.layout.is_affected(tab.id, swap)

  <span id="tab-name-{tab.id}" class="tab-name" class.marked={is_marked}>{tab.name}</span>
}
