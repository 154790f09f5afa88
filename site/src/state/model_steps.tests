// The steps that the models in edits.tests and full_storage.tests both take.
import test_tabs { BrowserTab }
import ../pages { click_each }
import ../rules/effort { Call, PerDay }
import ../rules/projects { Project }

pub fn with_count(take project: Project, per_day: PerDay) -> Project {
  project.save_call(Call { ..project.workload.calls[0], per_day })
  project
}

pub fn with_next_layout(take project: Project) -> Project {
  project.open_layout((project.current + 1) % project.layouts.size)
  project
}

// Each of these two clicks on a page that shows `shown`, and returns the project that it asked for.
pub fn open_next_layout(tab: BrowserTab, shown: Project) -> Project {
  next = with_next_layout(shown)
  click_each(tab, ["Layout: {shown.layouts[shown.current].name}", next.layouts[next.current].name])
  next
}

pub fn change_desktop(tab: BrowserTab, shown: Project) -> Project {
  var next = copy shown
  next.set_desktop(if shown.workload.desktop == :vga { :hd } else { :vga })
  click_each(tab, ["Desktop size", next.workload.desktop.label()])
  next
}
