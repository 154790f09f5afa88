// Compares a project's layouts.
import ./effort { Outcome, Score, Tally, best, takes_every_call }
import ./projects { Project }

// Each layout's score, and the position of the best.
pub data Standings { scores: List<Score>, winner: Size? }

pub fn Standings.of(project: Project) -> Standings {
  spec layouts = project.layouts
  spec calls = project.workload.calls

  // Every layout of every project can be scored, unless a total is too large for an Int.
  claim never panics except [prelude.Slice.sum, Outcome.daily, Tally.effort_in, Tally.effort]
  claim result.scores.size == layouts.size
  claim every at, saved in layouts { result.scores[at] == project.workload.score(saved.layout) }

  // The winner has every block that a call needs, and no other such layout takes less effort.
  claim (result.winner is not none)
    == (calls.size > 0 and any saved in layouts { takes_every_call(saved.layout, calls) })
  claim if result.winner is some(winner) {
    winner < layouts.size
      and takes_every_call(layouts[winner].layout, calls)
      and every at, saved in layouts {
        if takes_every_call(saved.layout, calls) {
          result.scores[winner].effort <= result.scores[at].effort
        }
      }
  }

  scores = project.layouts.map(saved => project.workload.score(saved.layout))
  prove every at, saved in layouts {
    (scores[at].impossible_calls() == 0) == takes_every_call(saved.layout, calls)
  }

  Standings { scores, winner: if project.workload.calls.is_empty() { none } else { best(scores) } }
}
