import icons { Icon }
import widgets/toasts
import widgets/tooltips
import ./state/moving
import ./state/recorder
import ./state/workspace
import ./views/block_list { Shelf }
import ./views/call_list { CallList }
import ./views/commands
import ./views/controls { IconButton }
import ./views/desktop { VirtualDesktop }
import ./views/dialogs { Dialogs }
import ./views/effort_panel { EffortPanel }
import ./views/recording { RecordingForm }
import ./views/step_strip { StepStrip }
import ./views/suggestion_list { SuggestionList }
import ./views/toolbar { Toolbar }

view Page() {
  <div
    class="app"
    on.keydown={commands.press(event)}
    on.pointermove={moving.follow_pointer(event.client_x, event.client_y)}
    on.pointerup={moving.release_pointer()}
  >
    <header class="top-bar">
      <h1><Icon name={icons.panels_top_left}/>"Screen Arranger"</h1>
      <div class="actions" inert={recorder.is_recording}>
        <IconButton
          label="Undo"
          icon={icons.undo_2}
          disabled={not workspace.can_undo}
          on.click={workspace.undo_change()}
        />
        <IconButton
          label="Redo"
          icon={icons.redo_2}
          disabled={not workspace.can_redo}
          on.click={workspace.redo_change()}
        />
      </div>
    </header>
    <main class="arranger">
      <div class="calls" inert={recorder.is_recording}><CallList/><Shelf/></div>
      <div class="bench">
        <Toolbar/>
        <VirtualDesktop/>
        if recorder.is_recording { <RecordingForm/> } else { <StepStrip/> }
      </div>
      <div class="results" inert={recorder.is_recording}><EffortPanel/><SuggestionList/></div>
    </main>
    <Dialogs/>
    <toasts.ToastList/>
    <tooltips.Tooltips/>
  </div>
}
