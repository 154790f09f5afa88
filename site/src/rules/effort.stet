// Adds up what a day of calls takes on a layout.
import ./blocks { Block, BlockId, Blocks }
import ./frames { Desktop }
import ./layouts { Layout }
import ./replay { Move, needs_tab_change, replay }
import ./requirements { Requirement }
import ./screens { Screen }

pub type CallId = Int
pub type PerDay = Int where 1 <= it <= 9999, "Enter a whole number from 1 to 9,999."

// A call names its blocks and not their places, which is how it follows them when they move.
pub data Call { key id: CallId, name: Text, per_day: PerDay, steps: List<BlockId> }

// A call has at least one step, and each is a known block.
pub fn Call.is_made_of(self, known: Blocks) -> Bool {
  not @steps.is_empty() and @steps.all(block => known.has(block))
}

pub spec fn takes_every_call(layout: Layout, calls: [Call]) -> Bool {
  every call in calls {
    every block in call.steps { layout.has(block) }
  }
}

pub type Cost = Int where 0 <= it <= 10_000, "Enter a whole number from 0 to 10,000."

// How many milliseconds each thing takes. The defaults are rough guesses, for the user to tune.
pub data Costs { tab_change: Cost = 1200, row_scrolled: Cost = 200, thousand_pixels: Cost = 1500 }

// Effort is counted in microseconds, so that it's always whole and nothing is rounded.
pub type Effort = Int

pub data Tally { tab_changes: Int = 0, rows_scrolled: Int = 0, travel: Int = 0 }

pub table Part | label: Str {
  tabs         | "Tab changes"
  scrolling    | "Scrolling"
  pointer      | "Pointer travel"
}

pub fn Tally.of(moves: [Move]) -> Tally {
  Tally {
    tab_changes: moves.count(move => move.tab_click is not none),
    rows_scrolled: moves.sum(move => move.rows_scrolled),
    travel: moves.sum(move => move.travel),
  }
}

pub fn Tally.amount(self, part: Part) -> Int {
  match part {
    :tabs => @tab_changes
    :scrolling => @rows_scrolled
    :pointer => @travel
  }
}

pub fn Tally.effort_in(self, part: Part, costs: Costs) -> Effort {
  match part {
    :tabs => @tab_changes * costs.tab_change * 1000
    :scrolling => @rows_scrolled * costs.row_scrolled * 1000
    :pointer => @travel * costs.thousand_pixels
  }
}

// A millisecond is 1,000 of effort, and travel is priced by the thousand pixels.
spec fn time_taken(tally: Tally, costs: Costs) -> Int {
  1000 * (tally.tab_changes * costs.tab_change + tally.rows_scrolled * costs.row_scrolled)
    + tally.travel * costs.thousand_pixels
}

pub fn Tally.effort(self, costs: Costs) -> Effort {
  claim result == time_taken(self, costs)

  @effort_in(:tabs, costs) + @effort_in(:scrolling, costs) + @effort_in(:pointer, costs)
}

// All that a layout is judged against.
pub data Workload {
  blocks: Blocks = Map(),
  calls: List<Call> = [],
  desktop: Desktop = :svga,
  costs: Costs = Costs {},
  requirements: List<Requirement> = [],
}

pub fn Workload.block(self, id: BlockId) -> Block {
  @blocks.get(id) else panic("no block has this id")
}

pub fn Workload.uses_a_day(self, block: BlockId) -> Int {
  @calls.sum(call => call.per_day * call.steps.count(step => step == block))
}

// The blocks that a call needs and the layout lacks, each named once.
pub fn Workload.missing_names(self, call: Call, layout: Layout) -> List<Text> {
  @blocks.filter((id, _) => call.steps.has(id) and not layout.has(id)).map((_, block) => block.name)
}

// The blocks that some call needs and the layout lacks.
pub fn Workload.missing_blocks(self, layout: Layout) -> List<BlockId> {
  claim every id: BlockId {
    result.has(id)
      == (@blocks.has(id) and not layout.has(id) and any call in @calls { call.steps.has(id) })
  }

  // None is listed twice, however many calls need it.
  claim every i, later in result { not result[..i].has(later) }

  @blocks.keys().filter(id => not layout.has(id) and @calls.any(call => call.steps.has(id)))
}

pub spec fn Workload.is_met(self, requirement: Requirement, layout: Layout) -> Bool {
  opaque

  require layout.has_only(@blocks)

  Screen(layout, @blocks, @desktop) returns _
    and requirement.is_met(layout, Screen(layout, @blocks, @desktop))
}

// The list has just the requirements that the layout breaks.
pub spec fn Workload.are_broken(self, listed: [Requirement], layout: Layout) -> Bool {
  require layout.has_only(@blocks)

  (every one in listed { @requirements.has(one) and not @is_met(one, layout) })
    and every wanted in @requirements { listed.has(wanted) or @is_met(wanted, layout) }
}

// The requirements that a layout breaks.
pub fn Workload.broken_by(self, layout: Layout) -> List<Requirement> {
  require layout.has_only(@blocks)
  claim never panics
  claim @are_broken(result, layout)
  claim result.is_empty() == every wanted in @requirements { @is_met(wanted, layout) }

  if @requirements.is_empty() { return [] }
  screen = Screen(layout, @blocks, @desktop)
  @requirements.filter(it => it.breach(layout, screen) is not none)
}

// What one call takes each time, or none if it's impossible.
pub data Outcome { key call: CallId, per_day: PerDay, tally: Tally? }

// `daily` and `effort` leave out the calls that are impossible.
pub data Score { outcomes: List<Outcome>, daily: Tally, effort: Effort }

pub fn Score.impossible_calls(self) -> Int {
  claim result == @outcomes.size - @outcomes.count(outcome => outcome.tally is not none)
  claim (result == 0) == every outcome in @outcomes { outcome.tally is not none }

  @outcomes.count(outcome => outcome.tally is none)
}

// How many calls a day the totals cover.
pub fn Score.calls_a_day(self) -> Int {
  @outcomes.sum(outcome => if outcome.tally is none { 0 } else { Int(outcome.per_day) })
}

// How much more effort this takes than `other`, or none if they don't cover the same calls.
pub fn Score.change_from(self, other: Score) -> Effort? {
  if @outcomes.map(it => it.tally is none) != other.outcomes.map(it => it.tally is none) {
    return none
  }

  @effort - other.effort
}

fn Outcome.daily(self, part: Part) -> Int { (@tally?.amount(part) else 0) * @per_day }

spec fn has_exact_tab_changes(outcome: Outcome, screen: Screen, call: Call) -> Bool {
  if outcome.tally is some(counted) and screen.locate(call.steps) is some(spots) {
    counted.tab_changes == range_list(0, spots.size).count(step => needs_tab_change(spots, step))
  }
}

// `replay` claims what each step takes. A call takes the sum of its steps.
spec fn adds_up_its_steps(outcome: Outcome, screen: Screen, call: Call) -> Bool {
  if outcome.tally is some(counted) {
    replay(screen, call.steps) is some(moves)
      and counted.rows_scrolled == moves.sum(move => move.rows_scrolled)
      and counted.travel == moves.sum(move => move.travel)
  }
}

spec fn time_a_day(outcome: Outcome, costs: Costs) -> Int {
  tally = outcome.tally else return 0
  outcome.per_day * time_taken(tally, costs)
}

fn whole_day(outcomes: [Outcome]) -> Tally {
  Tally {
    tab_changes: outcomes.sum(outcome => outcome.daily(:tabs)),
    rows_scrolled: outcomes.sum(outcome => outcome.daily(:scrolling)),
    travel: outcomes.sum(outcome => outcome.daily(:pointer)),
  }
}

// Pricing the day's counts comes to the same as pricing each call.
proof fn pricing_adds_up(outcomes: [Outcome], costs: Costs) {
  spec tab_changes = outcomes.sum(it => (it.tally?.tab_changes else 0) * it.per_day)
  spec rows = outcomes.sum(it => (it.tally?.rows_scrolled else 0) * it.per_day)
  spec travel = outcomes.sum(it => (it.tally?.travel else 0) * it.per_day)
  claim outcomes.sum(it => time_a_day(it, costs))
    == 1000 * (tab_changes * costs.tab_change + rows * costs.row_scrolled)
      + travel * costs.thousand_pixels

  if outcomes.size > 0 { pricing_adds_up(outcomes[..outcomes.size - 1], costs) }
}

fn outcome_of(screen: Screen, call: Call) -> Outcome {
  claim result.call == call.id and result.per_day == call.per_day
  claim (result.tally is none) == call.steps.any(block => not screen.spots.has(block))
  claim has_exact_tab_changes(result, screen, call)
  claim adds_up_its_steps(result, screen, call)

  tally = replay(screen, call.steps).map(moves => Tally.of(moves))
  Outcome { call: call.id, per_day: call.per_day, tally }
}

pub fn Workload.score(self, layout: Layout) -> Score {
  require layout.has_only(@blocks)

  // Nothing can go wrong, other than a total that's too large for an Int.
  claim never panics except [prelude.Slice.sum, Outcome.daily, Tally.effort_in, Tally.effort]

  // A call is impossible just when it needs a block that the layout doesn't have.
  claim result.outcomes.size == @calls.size
  claim every i, call in @calls {
    (result.outcomes[i].tally is none) == call.steps.any(block => not layout.has(block))
  }

  claim result.impossible_calls()
    == @calls.count(call => call.steps.any(block => not layout.has(block)))

  // Each call's tab changes are exact, and count once for each time that it comes in a day.
  claim every i, call in @calls {
    result.outcomes[i].per_day == call.per_day
      and has_exact_tab_changes(result.outcomes[i], Screen(layout, @blocks, @desktop), call)
  }

  claim result.daily.tab_changes
    == result.outcomes.sum(outcome => (outcome.tally?.tab_changes else 0) * outcome.per_day)

  // The same goes for its scrolling and its pointer travel.
  claim every i, call in @calls {
    adds_up_its_steps(result.outcomes[i], Screen(layout, @blocks, @desktop), call)
  }

  claim result.daily.rows_scrolled
    == result.outcomes.sum(outcome => (outcome.tally?.rows_scrolled else 0) * outcome.per_day)
  claim result.daily.travel
    == result.outcomes.sum(outcome => (outcome.tally?.travel else 0) * outcome.per_day)

  // The effort is the time that all three take in each possible call, times how common it is.
  claim result.effort == result.outcomes.sum(outcome => time_a_day(outcome, @costs))

  screen = Screen(layout, @blocks, @desktop)
  outcomes = @calls.map(call => outcome_of(screen, call))
  daily = whole_day(outcomes)
  proof pricing_adds_up(outcomes, @costs)
  Score { outcomes, daily, effort: daily.effort(@costs) }
}

// Returns the position of the best score, or of the first if several tie. `broken` has the
// requirements that each one's layout breaks.
pub fn best(scores: [Score], broken: [List<Requirement>]) -> Size? {
  require broken.size == scores.size

  // Deleting blocks lowers the effort, so a layout mustn't win by making calls impossible.
  claim (result is none) == every i, score in scores { not can_win(score, broken[i]) }
  claim if result is some(at) {
    at < scores.size and can_win(scores[at], broken[at]) and every i, score in scores {
      not can_win(score, broken[i]) or scores[at].effort <= score.effort
    }
  }

  var leader: Size? = none
  for at, score in scores {
    if not can_win(score, broken[at]) { continue }
    if leader is some(other) and scores[other].effort <= score.effort { continue }
    leader = at
  }

  leader
}

fn can_win(score: Score, broken: [Requirement]) -> Bool {
  score.impossible_calls() == 0 and broken.is_empty()
}
