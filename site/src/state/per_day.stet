// What's been typed as a call's times a day, until it's saved.
import widgets/toasts
import ../rules/effort { Call, CallId, PerDay }
import ./advice
import ./workspace

// An entry is none while its field's text isn't a count.
var entries = Map<CallId, PerDay?>()

pub live is_unsaved = not @entries.is_empty()

// A later call may get the id of one that has gone.
task forget_settled_entries {
  restart on workspace.workload.calls

  calls = copy workspace.workload.calls
  @entries.retain((id, entry) => calls.any(call => call.id == id and entry != call.per_day))
}

pub fn is_edited(call: Call) -> Bool { @entries.has(call.id) }

pub fn shown(call: Call) -> PerDay? { @entries.get(call.id) else some(call.per_day) }

pub fn note(call: Call, entry: PerDay?) {
  advice.apply_all.stop()
  if entry == call.per_day { forget(call) } else { @entries[call.id] = entry }
}

fn forget(call: Call) { _ = @entries.swap_remove(call.id) }

// If the save is refused, the entry stays to be tried again.
pub fn save(call: Call) {
  some(some(per_day)) = copy @entries.get(call.id) else return
  if workspace.change(it => it.save_call(Call { ..call, per_day })) { forget(call) }
}

pub fn leave(call: Call) {
  if shown(call) is not none { return save(call) }
  forget(call)
  give_range("Times a day for {call.name}")
}

pub fn give_range(field: Str) {
  toasts.show("{field}: Enter a whole number from 1 to 9,999.", kind: :error)
}
