// A slow adviser, written from README.md's "Requirements and pins", "Suggestions" and "Swap all",
// who keeps each tab as a list of blocks and asks model.tests' slow agent what a screen takes.
import random
import ./batches { Batch }
import ./blocks { BlockId }
import ./effort { Workload }
import ./frames { Desktop, Frame }
import ./layouts { Layout, Swap, TabId }
import ./model { any_layout, any_workload, work_through }
import ./obstacles { Obstacles }
import ./requirements { Requirement }
import ./swaps { Suggestion, best_swaps }

fn holds(wanted: Requirement, layout: Layout, workload: Workload) -> Bool {
  match wanted {
    :in_sight(block) => work_through([block], layout, workload) is some(tally)
      and tally.tab_changes + tally.rows_scrolled == 0
    :together(_, members) =>
      layout.tabs.any(tab => run_of(members, layout.blocks_on(tab.id)) is not none)
  }
}

// The stretch of a tab that has just these blocks.
fn run_of(members: [BlockId], column: [BlockId]) -> List<BlockId>? {
  for top in 0..=column.size - members.size {
    stretch = column[top..top + members.size]
    if stretch.sorted() == members.sorted() { return stretch }
  }

  none
}

// A swap of tabs moves no block, and layouts.stet proves all that it does.
fn after(swap: Swap, layout: Layout) -> Layout {
  (one, other): (List<BlockId>, List<BlockId>) = match swap {
    :tabs(_, _) => return layout.swapped(swap)
    :blocks(a, b) => ([a], [b])
    :group(members, partner) => (members, partner)
  }

  runs = [one, other].map(
    side => layout.tabs.filter_map(tab => run_of(side, layout.blocks_on(tab.id)))[0]
  )
  var result = copy layout
  for tab in layout.tabs {
    for block in layout.blocks_on(tab.id) {
      if block == runs[0][0] {
        for arrival in runs[1] { result.place(arrival, tab.id) }
      } else if block == runs[1][0] {
        for arrival in runs[0] { result.place(arrival, tab.id) }
      } else if not one.has(block) and not other.has(block) {
        result.place(block, tab.id)
      }
    }
  }

  result
}

fn daily_effort(layout: Layout, workload: Workload) -> Int? {
  var total = 0
  for call in workload.calls {
    total += call.per_day * (try work_through(call.steps, layout, workload)).effort(workload.costs)
  }

  total
}

// Each swap comes with the blocks or tabs that it uses up.
fn every_swap(layout: Layout, workload: Workload) -> List<(Swap, List<Text>)> {
  var swaps = List<(Swap, List<Text>)>()
  for at, one in layout.tabs {
    for other in layout.tabs[at + 1..] {
      swaps.push((:tabs(one.id, other.id), ["tab {one.id}", "tab {other.id}"]))
    }
  }

  blocks = layout.placements.map(it => it.block)
  for at, one in blocks {
    for other in blocks[at + 1..] { swaps.push((:blocks(one, other), ["{one}", "{other}"])) }
  }

  groups = workload.requirements
    .filter(it => it is :together(_, _) and holds(it, layout, workload))
    .map(it => it.blocks())
  for at, group in groups {
    outside = blocks.filter(block => not group.has(block)).map(block => List.filled(1, block))
    for partner in outside + groups[at + 1..] {
      swaps.push((:group(group, partner), (group + partner).map(id => "{id}")))
    }
  }

  swaps
}

data Opinion { swap: Swap, saving: Int, obstacles: Obstacles }

fn opinion_in(it: Suggestion) -> Opinion {
  Opinion { swap: it.swap, saving: it.saving, obstacles: it.obstacles }
}

// Returns the four suggestions, and the swap to show as held back.
fn advise(layout: Layout, workload: Workload) -> (List<Opinion>, Opinion?) {
  effort = daily_effort(layout, workload) else return ([], none)
  met = workload.requirements.filter(it => holds(it, layout, workload))
  var tried = List<(Opinion, List<Text>)>()
  for (swap, uses) in every_swap(layout, workload) {
    changed = after(swap, layout)
    obstacles = Obstacles {
      requirements: met.filter(it => not holds(it, changed, workload)),
      pins: layout.placements
        .filter(it => it.is_pinned and not changed.blocks_on(it.tab).has(it.block))
        .map(it => it.block),
    }

    saving = effort - (daily_effort(changed, workload) else panic("a swap loses no block"))
    if saving > 0 { tried.push((Opinion { swap, saving, obstacles }, uses)) }
  }

  tried.sort_by(it => -it.0.saving)
  var offered = List<Opinion>(), used = List<Text>()
  for (opinion, uses) in tried {
    if opinion.obstacles != Obstacles {} or offered.size == 4 or uses.any(it => used.has(it)) {
      continue
    }

    offered.push(opinion)
    used += uses
  }

  top = tried.first()?.0
  (offered, if top?.saving == offered.first()?.saving { none } else { top })
}

fn after_each(swaps: [Swap], layout: Layout) -> Layout {
  if swaps.is_empty() { layout } else { after_each(swaps[1..], after(swaps[0], layout)) }
}

// What some swaps save together, or none if they break a requirement that's met.
fn joint_saving(swaps: [Swap], layout: Layout, workload: Workload) -> Int? {
  changed = after_each(swaps, layout)
  for wanted in workload.requirements {
    if holds(wanted, layout, workload) and not holds(wanted, changed, workload) { return none }
  }

  (try daily_effort(layout, workload)) - (try daily_effort(changed, workload))
}

// The swaps that "Swap all" makes.
fn swap_all(listed: [Swap], layout: Layout, workload: Workload) -> List<Swap> {
  if joint_saving(listed, layout, workload) is some(saving) and saving > 0 { return listed }

  var made: List<Swap> = listed[..1]
  for swap in listed[1..] {
    so_far = joint_saving(made, layout, workload) else panic("those that were kept break nothing")
    made.push(swap)
    if (joint_saving(made, layout, workload) else so_far) <= so_far { _ = made.pop() }
  }

  made
}

// Most groups are stretches of a tab, named in any order, and the rest have a stray block too.
fn any_requirements(
  edit dice: random.Rng,
  layout: Layout,
  workload: Workload,
) -> List<Requirement> {
  var wanted = List<Requirement>()
  for id, _ in workload.blocks {
    if dice.below(5) == 0 { wanted.push(:in_sight(id)) }
  }

  for tab in layout.tabs {
    for stretch in layout.blocks_on(tab.id).chunks(2 + dice.below(2)) {
      var members: List<BlockId> = stretch
      if dice.below(4) == 0 { members.push(dice.below(workload.blocks.size)) }
      dice.shuffle(edit members)
      group = Requirement.together("Group", members)
      is_valid = group.is_made_of(workload.blocks) and not wanted.any(it => it.clashes_with(group))
      if is_valid and dice.below(3) > 0 { wanted.push(group) }
    }
  }

  wanted
}

// A workload with requirements, and a layout with pins. Adding those must change no count.
fn any_case(seed: u64) -> (Workload, Layout) {
  var dice = random.new(seed)
  var workload = any_workload(edit dice, Desktop.all[dice.below(Desktop.all.size)])

  // Without a price on travel, many swaps tie.
  if dice.below(3) == 0 { workload.costs.thousand_pixels = 0 }
  var layout = any_layout(edit dice, Frame.all[dice.below(Frame.all.size)], workload.blocks)
  plain_score = workload.score(layout)
  workload.requirements = any_requirements(edit dice, layout, workload)
  for id, _ in workload.blocks { layout.set_pins([id], dice.below(5) == 0) }
  expect workload.score(layout) == plain_score
  (workload, layout)
}

fn picture(layout: Layout) -> List<(TabId, List<(BlockId, Bool)>)> {
  layout.tabs.map(tab => (tab.id, layout.blocks_on(tab.id).map(id => (id, layout.is_pinned(id)))))
}

test "advice matches the slow adviser's, through three swaps in a row" (seed: u64) {
  set_time_limit(240s)
  (workload, start) = any_case(seed)
  var layout = start
  for _ in 0..3 {
    expect workload.broken_by(layout)
      == workload.requirements.filter(it => not holds(it, layout, workload))
    advice = best_swaps(workload, layout, 4)
    expect (advice.offered.map(opinion_in), advice.held_back.map(opinion_in))
      == advise(layout, workload)
    for one in advice.offered {
      expect picture(layout.swapped(one.swap)) == picture(after(one.swap, layout))
    }

    layout = layout.swapped(advice.offered.first()?.swap else return)
  }
}

test "“Swap all” matches the slow adviser's, three times in a row" (seed: u64) {
  set_time_limit(240s)
  (workload, start) = any_case(seed)
  var layout = start
  for _ in 0..3 {
    listed = best_swaps(workload, layout, 4).offered.map(it => it.swap)
    if listed.size < 2 { return }
    (batch, made) = (Batch.of(workload, layout, listed), swap_all(listed, layout, workload))
    expect batch.swaps == made
    expect batch.left_out.map(it => it.swap) == listed.filter(it => not made.has(it))
    expect batch.saving == joint_saving(made, layout, workload) and batch.saving > 0
    expect picture(batch.after) == picture(after_each(made, layout))

    // No block is in two of the swaps, so a pin is never the reason that the page has to give.
    expect batch.left_out.all(it => it.obstacles.pins.is_empty())
    layout = batch.after
  }
}
