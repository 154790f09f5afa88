// Says in words whether a layout meets each requirement, for the page and for a report.
import ./blocks { BlockId }
import ./effort { Workload }
import ./layouts { Layout }
import ./requirements { Breach, Requirement }
import ./screens { Screen }

pub data Finding { key requirement: Requirement, is_met: Bool, reason: Text }

pub fn Finding.verdict(self) -> Str {
  if @is_met { "Met" } else { "Broken" }
}

pub fn findings(workload: Workload, layout: Layout) -> List<Finding> {
  require layout.has_only(workload.blocks)
  claim result.size == workload.requirements.size
  claim every at, wanted in workload.requirements {
    result[at].requirement == wanted and result[at].is_met == workload.is_met(wanted, layout)
  }

  screen = Screen(layout, workload.blocks, workload.desktop)
  workload.requirements.map(requirement => {
    breach = requirement.breach(layout, screen)
    Finding {
      requirement,
      is_met: breach is none,
      reason: reason(workload, layout, requirement, breach),
    }
  })
}

pub fn title(workload: Workload, requirement: Requirement) -> Text {
  match requirement {
    :in_sight(block) => "{workload.block(block).name} in sight"
    :together(name, _) => "“{name}” together"
  }
}

fn reason(workload: Workload, layout: Layout, requirement: Requirement, breach: Breach?) -> Text {
  blocks = requirement.blocks()
  names = names_of(workload, blocks)
  tabs = listed(
    layout.tabs.filter(tab => blocks.any(it => layout.tab_of(it) == tab.id)).map(tab => tab.name)
  )
  match breach {
    none if requirement is :in_sight(_) => "It shows on the {tabs} tab when a call begins."
    none => "{names} are next to each other on the {tabs} tab."
    some(:missing(lacked)) => "This layout lacks {names_of(workload, lacked)}."
    some(:out_of_sight(true, 0)) => "It takes a change to the {tabs} tab."
    some(:out_of_sight(true, rows)) =>
      "It takes a change to the {tabs} tab, and {rows.with_noun("row")} of scrolling."
    some(:out_of_sight(false, rows)) => "It takes {rows.with_noun("row")} of scrolling."
    some(:on_several_tabs) => "{names} are spread over the {tabs} tabs."
    some(:split_by(between)) => "{names} have {names_of(workload, between)} between them."
  }
}

fn names_of(workload: Workload, blocks: [BlockId]) -> Text {
  listed(blocks.map(id => workload.block(id).name))
}

fn listed(names: [Text]) -> Text {
  if names.size < 2 { return names.join("") }
  "{names[..names.size - 1].join(", ")} and {names[names.size - 1]}"
}
