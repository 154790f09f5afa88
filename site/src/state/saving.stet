// Keeps the project in the browser's storage, which all browser tabs share and which can be full.
import storage
import ../rules/projects { Project, read_project }
import ../rules/sample { sample_project }
import ./edits
import ./inherited

// A browser that's killed can lose a minute of saves in any area but this one.
live slot = storage.slot(
  "project",
  inherited.project else sample_project(),
  from_text: read_project,
  area: :unsent,
  shows_notice: false,
  on.outside_change: edits.catch_up(),
)

// Edits that the browser wouldn't store. `base` and `base_text` are what it had when the first of
// them failed, and `is_overtaken` is whether saving them would erase another browser tab's edit.
data Unsaved { project: Project, base: Project, base_text: Text?, is_overtaken: Bool = false }

var unsaved: Unsaved? = none

// Once a save has failed, the slot no longer follows other browser tabs.
live other_tabs = storage.watch(
  "project",
  on.outside_change: @unsaved = @unsaved.map(own => own.checked_against_storage()),
)

pub live project = @unsaved?.project else @slot.value
pub live is_unsaved = @unsaved is not none
pub live is_overtaken = @unsaved?.is_overtaken else false
pub live is_unreadable = @slot.is_unreadable or (@slot.found is none and inherited.is_unreadable)

// Makes `changed` the project, and stores it, or else keeps it as unsaved.
//
// A frozen browser tab misses what the others save, and an edit names things as the page showed
// them. So if the page was out of date, this takes the newer project instead, and returns false.
pub fn save(changed: Project) -> Bool {
  // Unsaved edits are never given up. They're stored by `set`, since the slot's `change` would go
  // on failing once another browser tab had so much as opened a layout.
  if @unsaved is some(earlier) {
    own = Unsaved { ..earlier, project: changed }.checked_against_storage()
    if not own.is_overtaken { @slot.set(changed) }
    @unsaved = if own.is_overtaken or @slot.has_failed { own } else { none }
    return true
  }

  shown = copy @project
  base = @slot.change(newest => {
    if newest == shown { replace(edit newest, copy changed) } else { copy newest }
  })

  if @slot.has_failed {
    @unsaved = Unsaved { project: @slot.value, base, base_text: Storage.get(:unsent, "project") }
  }

  base == shown
}

// Opening a layout is no edit, but text that can't be read may be one.
fn Unsaved.checked_against_storage(self) -> Unsaved {
  has_other_edit = Storage.get(:unsent, "project") is some(text)
    and text != @base_text
    and not (read_project(text) is some(newest) and newest.has_same_work(@base))
  Unsaved { ..self, is_overtaken: has_other_edit }
}
