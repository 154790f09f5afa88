// A divider's drag, which shows as it goes, but is no edit until it's let go.
import ../rules/frames { Splits }
import ../rules/layouts { Layout }
import ./edits

var trial_splits: Splits? = none

pub live is_under_way = @trial_splits is not none

pub fn with_trial_splits(take saved: Layout) -> Layout {
  if @trial_splits is some(trial) { saved.set_splits(trial) }
  saved
}

pub fn try_splits(splits: Splits) { @trial_splits = splits }

pub fn cancel() { @trial_splits = none }

pub fn keep_splits() {
  splits = replace(edit @trial_splits, none) else return
  edits.change_layout(it => it.set_splits(splits))
}
