// What's been typed as a call's times a day, until it's saved.
import widgets/toasts
import ../rules/blocks { BlockRef }
import ../rules/effort { Call, CallId, PerDay }
import ./edits
import ./workspace

// The call that a count is typed for. Its id isn't enough, since a later call may get that.
pub data Aim { id: CallId, name: Text, steps: List<BlockRef> }

// `count` is none while its field's text isn't one.
data Entry { count: PerDay?, is_refused: Bool = false }

var entries = Map<Aim, Entry>()

// This goes up at any typing in a count's field, even if the count stays the same.
pub var keystrokes = 0

pub live is_unsaved = not @entries.is_empty()

live saved_counts = Map.of(workspace.workload.calls, call => (aim_at(call), call.per_day))

task forget_settled_entries {
  restart on @saved_counts

  for aim, entry in copy @entries {
    match @saved_counts.get(aim) {
      some(saved) => if entry.count == saved { forget(aim) }
      none => {
        forget(aim)
        toasts.show(
          "The count that you typed for “{aim.name}” was dropped, since that call has changed or gone.",
          kind: :warning,
        )
      }
    }
  }
}

pub fn aim_at(call: Call) -> Aim {
  Aim { id: call.id, name: call.name, steps: call.steps.map(id => workspace.block_ref(id)) }
}

pub fn is_refused(call: Call) -> Bool { @entries.get(aim_at(call))?.is_refused else false }

pub fn shown(call: Call) -> PerDay? {
  if @entries.get(aim_at(call)) is some(entry) { entry.count } else { call.per_day }
}

pub fn note(call: Call, count: PerDay?) {
  @keystrokes += 1
  aim = aim_at(call)
  if count == call.per_day { forget(aim) } else { @entries[aim] = Entry { count } }
}

fn forget(aim: Aim) { _ = @entries.swap_remove(aim) }

// If the save is refused, the entry stays to be tried again.
pub fn save(call: Call) {
  aim = aim_at(call)
  per_day = copy @entries.get(aim)?.count else return
  if edits.change(it => it.save_call(Call { ..call, per_day })) { return forget(aim) }
  @entries[aim] = Entry { count: per_day, is_refused: true }
}

pub fn leave(call: Call) {
  if shown(call) is not none { return save(call) }
  forget(aim_at(call))
  give_range("Times a day for {call.name}")
}

pub fn give_range(field: Str) {
  toasts.show("{field}: Enter a whole number from 1 to 9,999.", kind: :error)
}
