// Compares a project's layouts.
import ./effort { Outcome, Score, Tally, Workload, best, takes_every_call }
import ./layouts { Layout }
import ./projects { Project }
import ./requirements { Requirement }

// Each layout's score and the requirements that it breaks, and the position of the best.
pub data Standings { scores: List<Score>, broken: List<List<Requirement>>, winner: Size? }

// The layout has every block that a call needs, and meets every requirement.
spec fn qualifies(workload: Workload, layout: Layout) -> Bool {
  require layout.has_only(workload.blocks)

  takes_every_call(layout, workload.calls)
    and every wanted in workload.requirements { workload.is_met(wanted, layout) }
}

pub fn Standings.of(project: Project) -> Standings {
  spec layouts = project.layouts
  spec calls = project.workload.calls

  // Every layout of every project can be scored, unless a total is too large for an Int.
  claim never panics except [prelude.Slice.sum, Outcome.daily, Tally.effort_in, Tally.effort]
  claim result.scores.size == layouts.size
  claim every at, saved in layouts { result.scores[at] == project.workload.score(saved.layout) }
  claim result.broken.size == layouts.size
  claim every at, saved in layouts { project.workload.are_broken(result.broken[at], saved.layout) }

  // The winner qualifies, and no other layout that does takes less effort.
  claim (result.winner is not none)
    == (calls.size > 0 and any saved in layouts { qualifies(project.workload, saved.layout) })
  claim if result.winner is some(winner) {
    winner < layouts.size
      and qualifies(project.workload, layouts[winner].layout)
      and every at, saved in layouts {
        if qualifies(project.workload, saved.layout) {
          result.scores[winner].effort <= result.scores[at].effort
        }
      }
  }

  scores = project.layouts.map(saved => project.workload.score(saved.layout))
  broken = project.layouts.map(saved => project.workload.broken_by(saved.layout))
  prove every at, saved in layouts {
    (scores[at].impossible_calls() == 0) == takes_every_call(saved.layout, calls)
  }

  prove every at, saved in layouts {
    broken[at].is_empty() == every wanted in project.workload.requirements {
      project.workload.is_met(wanted, saved.layout)
    }
  }

  winner = if project.workload.calls.is_empty() { none } else { best(scores, broken) }
  Standings { scores, broken, winner }
}
