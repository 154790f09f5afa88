// Small drawings of a tally, which several panels share.
import icons { Icon }
import ../rules/effort { Effort, Part, Tally }
import ../state/workspace

pub table part_icon(part: Part) -> icons.Drawing {
  :tabs      => icons.folder_open
  :scrolling => icons.chevrons_up_down
  :pointer   => icons.mouse_pointer_2
}

// A bar with a stretch for each part. It fills its track if the tally's effort is `full`.
pub view EffortBar(tally: Tally, full: Effort) {
  <span class="effort-bar" aria-hidden="true">
    for part in Part.all {
      share = F64(tally.effort_in(part, workspace.workload.costs)) / F64(max(full, 1))
      <span data-part={part} style.width="{share * 100.0}%"></span>
    }
  </span>
}

// A number beside the icon of what it counts.
pub view Count(part: Part, text: Str) {
  <span class="count" data-part={part} data-tip={part.label}>
    <Icon name={part_icon(part)} aria-label={part.label}/>
    {text}
  </span>
}

pub view Counts(tally: Tally) {
  <span class="counts">
    for part in Part.all {
      <Count part={part} text={tally.amount(part).with_commas()}/>
    }
  </span>
}
