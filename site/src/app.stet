// Arranges a call agent's screen, and counts what typical calls take on it.
import icons { Icon }
import router
import widgets/dialog
import widgets/tabs
import widgets/toasts
import widgets/tooltips
import ./state/editors
import ./state/edits
import ./state/moving
import ./state/open_menu  // This is for its tasks.
import ./state/per_day
import ./state/recorder
import ./state/saving
import ./state/sections
import ./views/block_list { Shelf }
import ./views/call_list { CallList }
import ./views/commands
import ./views/comparison { Comparison }
import ./views/controls { IconButton }
import ./views/desktop { VirtualDesktop }
import ./views/dialogs { Dialogs }
import ./views/effort_panel { EffortPanel }
import ./views/project_menu { ProjectMenu }
import ./views/recording { RecordingForm }
import ./views/requirement_list { RequirementList }
import ./views/step_strip { StepStrip }
import ./views/suggestion_list { SuggestionList }
import ./views/toolbar { Toolbar }

fn arrange(layout: Size) {
  edits.open_layout(layout)
  sections.show(:arrange)
}

task guard_unsaved_work {
  run while recorder.is_recording or editors.is_form_open or per_day.is_unsaved or saving.is_unsaved

  await router.ask_before_leaving("Leave without saving?")
}

view Page() {
  <div
    class="app"
    on.keydown={commands.press(event)}
    on.pointermove={moving.follow_pointer(event.client_x, event.client_y)}
  >
    <TopBar/>
    <tabs.Panel id="sections" class="section">
      match sections.current {
        :arrange => <Arranger/>
        :compare => <Comparison on.open={arrange(value)}/>
      }
    </tabs.Panel>
    if saving.is_unsaved { <UnsavedWarning/> }
    <Dialogs/>
    <dialog.ConfirmDialog/>
    <toasts.ToastList/>
    <tooltips.Tooltips/>
  </div>
}

view TopBar() {
  <header class="top-bar" inert={recorder.is_recording}>
    <h1><Icon name={icons.panels_top_left}/>"Screen Arranger"</h1>
    <tabs.Tabs
      id="sections"
      aria-label="Sections"
      items={sections.Section.all}
      selected={sections.current}
      on.select={sections.show(value)}
    >
      view label(choice) { {choice.label} }
    </tabs.Tabs>
    <div class="actions">
      <IconButton
        label="Undo"
        icon={icons.undo_2}
        disabled={not edits.can_undo}
        on.click={edits.undo_change()}
      />
      <IconButton
        label="Redo"
        icon={icons.redo_2}
        disabled={not edits.can_redo}
        on.click={edits.redo_change()}
      />
      <ProjectMenu/>
      <button class="ghost" on.click={editors.open(:help)}>
        <Icon name={icons.info}/>"How it works"
      </button>
    </div>
  </header>
}

// This is at the foot of the window, so that nothing moves from under the pointer when it comes.
view UnsavedWarning() {
  <p id="unsaved" class="alert danger" role="alert">
    <b>"Your latest changes aren’t saved. "</b>
    if saving.is_overtaken {
      "Another browser tab has changed the project, and saving here would overwrite that. To keep your work, choose “Save to a file” in the Project menu. Reload to see the other tab’s."
    } else {
      "The browser had no room for them, or refused them, and your next edit will try again. To keep your work, choose “Save to a file” in the Project menu."
    }
  </p>
}

view Arranger() {
  <main class="arranger">
    <div class="calls" inert={recorder.is_recording}><CallList/><Shelf/><RequirementList/></div>
    <div class="bench">
      if saving.is_unreadable {
        <div class="alert warning">
          <p>"Your saved project couldn’t be read, so this is the sample."</p>
          <p>"The Project menu can save yours to a file."</p>
        </div>
      }
      <Toolbar/>
      <VirtualDesktop/>
      if recorder.is_recording { <RecordingForm/> } else { <StepStrip/> }
    </div>
    <div class="results" inert={recorder.is_recording}><EffortPanel/><SuggestionList/></div>
  </main>
}
