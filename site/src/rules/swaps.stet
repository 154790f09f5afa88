// Finds the swaps that would help, by trying each one and replaying every call.
import ./blocks { BlockId }
import ./effort { Effort, Score, Workload, takes_every_call }
import ./layouts { Layout, Swap, order_in_swap_is_ignored }
import ./obstacles { Obstacles, keeps_what_must_stay }

// `score` is the layout's after the swap, and `saving` is how much less effort a day then takes.
pub data Suggestion {
  swap: Swap,
  score: Score,
  saving: Effort,
  obstacles: Obstacles = Obstacles {},
}

// `held_back` is the best of the swaps that have obstacles, if it would save more than any other.
pub data Advice { offered: List<Suggestion> = [], held_back: Suggestion? = none }

spec fn is_together(workload: Workload, layout: Layout, blocks: [BlockId]) -> Bool {
  require layout.has_only(workload.blocks)

  any wanted in workload.requirements {
    wanted is :together(_, members) and members == blocks and workload.is_met(wanted, layout)
  }
}

// Only a group that's together is swapped as one, with a block or with another such group.
spec fn is_a_choice(workload: Workload, layout: Layout, swap: Swap) -> Bool {
  require layout.has_only(workload.blocks)

  if swap is :group(members, partner) {
    is_together(workload, layout, members)
      and (partner.size == 1 or is_together(workload, layout, partner))
  }
}

spec fn is_allowed(workload: Workload, layout: Layout, swap: Swap) -> Bool {
  require layout.has_only(workload.blocks)

  is_a_choice(workload, layout, swap)
    and layout.swapped(swap) returns _
    and keeps_what_must_stay(workload, layout, layout.swapped(swap))
}

spec fn names_its_obstacles(workload: Workload, layout: Layout, found: Suggestion) -> Bool {
  require layout.has_only(workload.blocks)

  layout.swapped(found.swap) returns _
    and found.obstacles.are_exact(workload, layout, layout.swapped(found.swap))
}

// Replaying the calls after the swap gives a lower effort, by just the saving that's stated.
spec fn saves_as_stated(workload: Workload, layout: Layout, found: Suggestion) -> Bool {
  opaque

  require layout.has_only(workload.blocks)
  claim if result { found.saving > 0 }

  workload.score(layout) returns _
    and layout.swapped(found.swap) returns _
    and workload.score(layout.swapped(found.swap)) returns _
    and found.score == workload.score(layout.swapped(found.swap))
    and found.saving == workload.score(layout).effort - found.score.effort
    and found.saving > 0
}

spec fn saves_at_most(workload: Workload, layout: Layout, swap: Swap, limit: Int) -> Bool {
  opaque

  require layout.has_only(workload.blocks)

  if workload.score(layout) returns now {
    if layout.swapped(swap) returns after {
      if workload.score(after) returns then { now.effort - then.effort <= limit }
    }
  }
}

// Every pair of tabs, every pair of blocks, and then the groups' swaps. A tie goes to the earlier.
pub fn candidates(workload: Workload, layout: Layout) -> List<Swap> {
  require layout.has_only(workload.blocks)
  claim every swap in result { is_a_choice(workload, layout, swap) }
  claim every swap: Swap {
    if layout.can_make(swap) and is_a_choice(workload, layout, swap) {
      result.has(swap) or result.has(swap.flipped())
    }
  }

  pairs(layout.tabs, (one, other) => :tabs(one.id, other.id))
    + pairs(layout.placements, (one, other) => :blocks(one.block, other.block))
    + group_swaps(layout, groups_together(workload, layout))
}

fn groups_together(workload: Workload, layout: Layout) -> List<List<BlockId>> {
  require layout.has_only(workload.blocks)
  claim every blocks: List<BlockId> { result.has(blocks) == is_together(workload, layout, blocks) }

  broken = workload.broken_by(layout)
  workload.requirements
    .filter(it => it is :together(_, _) and not broken.has(it))
    .map(it => it.blocks())
}

fn group_swaps(layout: Layout, groups: [List<BlockId>]) -> List<Swap> {
  claim every swap in result {
    swap is :group(members, partner)
      and groups.has(members)
      and (partner.size == 1 or groups.has(partner))
  }

  claim every swap: Swap {
    if swap is :group(members, partner) and layout.can_make(swap) and groups.has(members) {
      if partner.size == 1 or groups.has(partner) { result.has(swap) }
    }
  }

  partners = alone(layout) + groups
  groups.flat_map(members => swaps_of(members, partners))
}

fn alone(layout: Layout) -> List<List<BlockId>> {
  claim every blocks: List<BlockId> {
    result.has(blocks) == (blocks.size == 1 and layout.has(blocks[0]))
  }

  layout.placements.map(it => [it.block])
}

fn swaps_of(members: [BlockId], partners: [List<BlockId>]) -> List<Swap> {
  claim every swap: Swap {
    result.has(swap)
      == (swap is :group(ours, partner)
        and ours == members
        and partners.has(partner)
        and not members.any(block => partner.has(block)))
  }

  partners
    .filter(partner => not members.any(block => partner.has(block)))
    .map(partner => Swap.group(members, partner))
}

fn pairs<T>(items: [T], swap_of: fn(T, T) -> Swap) -> List<Swap> {
  claim every i in 0..items.size {
    every j in i + 1..items.size { result.has(swap_of(items[i], items[j])) }
  }

  claim every swap in result {
    any one in items {
      any other in items { swap == swap_of(one, other) }
    }
  }

  var swaps = List<Swap>()
  for first in 0..items.size {
    invariant every i in 0..first {
      every j in i + 1..items.size { swaps.has(swap_of(items[i], items[j])) }
    }

    spec earlier = swaps
    for second in first + 1..items.size {
      invariant every swap in earlier { swaps.has(swap) }
      invariant every j in first + 1..second { swaps.has(swap_of(items[first], items[j])) }

      swaps.push(swap_of(items[first], items[second]))
    }
  }

  swaps
}

// Returns those of `swaps` that lower the weighted effort of the possible calls, allowed or not.
fn helpful(workload: Workload, layout: Layout, swaps: [Swap]) -> List<Suggestion> {
  require layout.has_only(workload.blocks)
  claim every found in result { saves_as_stated(workload, layout, found) }
  claim every found in result {
    swaps.has(found.swap) and names_its_obstacles(workload, layout, found)
  }

  // None that helps is missed.
  claim every swap in swaps {
    saves_at_most(workload, layout, swap, 0) or result.any(found => found.swap == swap)
  }

  // No saving comes from making a call impossible.
  claim every found in result {
    found.score.outcomes.size == workload.calls.size and every i, call in workload.calls {
      (found.score.outcomes[i].tally is none) == call.steps.any(block => not layout.has(block))
    }
  }

  effort = workload.score(layout).effort
  already_broken = workload.broken_by(layout)
  var suggestions = List<Suggestion>()
  for swap in swaps {
    after = layout.swapped(swap)
    score = workload.score(after)
    if score.effort < effort {
      obstacles = Obstacles.between(workload, layout, after, already_broken)
      suggestions.push(Suggestion { swap, score, saving: effort - score.effort, obstacles })
    }
  }

  suggestions
}

// Tries every swap, and offers up to `count` of the best that are allowed. A large search pauses
// after placing or visiting about `work_between_pauses` blocks, to let the page respond.
pub fn best_swaps(
  workload: Workload,
  layout: Layout,
  count: Size,
  work_between_pauses: Size = 20_000,
) -> Advice {
  require layout.has_only(workload.blocks) and count > 0 and work_between_pauses > 0
  spec first_saving = result.offered.first()?.saving else 0
  claim every one in result.offered { saves_as_stated(workload, layout, one) }

  // None breaks a requirement that was met, or takes a pinned block off its tab.
  claim every one in result.offered { is_allowed(workload, layout, one.swap) }

  // No call is left out of a saving, so none can be made slower unseen.
  claim (result.offered.is_empty() and result.held_back is none)
    or takes_every_call(layout, workload.calls)
  claim every one in result.offered { takes_every_call(layout.swapped(one.swap), workload.calls) }

  // Once every call is possible, if any allowed swap would help, something is offered, and the
  // first saves at least as much.
  claim if takes_every_call(layout, workload.calls) {
    every swap: Swap {
      if is_allowed(workload, layout, swap) { saves_at_most(workload, layout, swap, first_saving) }
    }
  }

  claim every i in 1..result.offered.size {
    result.offered[i - 1].saving >= result.offered[i].saving
  }

  // No block is in two of them, alone or in its group.
  claim every i, later in result.offered {
    every earlier in result.offered[..i] { not share_a_block(earlier.swap, later.swap) }
  }

  // If any swap at all would save more than the first, the best such is given as held back.
  claim if takes_every_call(layout, workload.calls) {
    every swap: Swap {
      if is_a_choice(workload, layout, swap) {
        saves_at_most(workload, layout, swap, result.held_back?.saving else first_saving)
      }
    }
  }

  claim if result.held_back is some(held) {
    held.saving > first_saving
      and saves_as_stated(workload, layout, held)
      and names_its_obstacles(workload, layout, held)
      and is_a_choice(workload, layout, held.swap)
      and not is_allowed(workload, layout, held.swap)
  }

  if workload.score(layout).impossible_calls() > 0 { return Advice {} }

  work_per_swap = 1 + layout.placements.size + workload.calls.sum(call => call.steps.size)
  swaps_between_pauses = work_between_pauses.ceil_div(work_per_swap)
  swaps = candidates(workload, layout)
  var found = List<Suggestion>(), tried = 0
  while tried < swaps.size {
    invariant 0 <= tried <= swaps.size
    invariant every one in found { saves_as_stated(workload, layout, one) }
    invariant every one in found {
      names_its_obstacles(workload, layout, one) and swaps.has(one.swap)
    }

    invariant every at in 0..tried {
      saves_at_most(workload, layout, swaps[at], 0) or found.any(it => it.swap == swaps[at])
    }

    if tried > 0 { await sleep(1ms) }
    end = min(tried + swaps_between_pauses, swaps.size)
    found += helpful(workload, layout, swaps[tried..end])
    tried = end
  }

  advice = Advice.from(found, count)
  spec most = advice.offered.first()?.saving else 0
  spec most_of_all = advice.held_back?.saving else most
  prove every one in found { saves_at_most(workload, layout, one.swap, one.saving) }
  prove every swap in swaps { is_outdone(workload, layout, swap, most, most_of_all) }
  prove every swap: Swap {
    if is_a_choice(workload, layout, swap) { is_outdone(workload, layout, swap, most, most_of_all) }
  } by {
    // A swap that wasn't tried changes nothing, or is one that was, the other way round.
    only_pairs_help(workload, layout, swap, most)
    only_pairs_help(workload, layout, swap, most_of_all)
  }

  advice
}

// The swap saves no more than `most_of_all`, or than `most` if it's allowed.
spec fn is_outdone(
  workload: Workload,
  layout: Layout,
  swap: Swap,
  most: Int,
  most_of_all: Int,
) -> Bool {
  require layout.has_only(workload.blocks)

  saves_at_most(workload, layout, swap, most_of_all)
    and if is_allowed(workload, layout, swap) { saves_at_most(workload, layout, swap, most) }
}

fn Advice.from(found: [Suggestion], count: Size) -> Advice {
  proved require count > 0 and every one in found { one.saving > 0 }
  spec most = result.offered.first()?.saving else 0
  claim every one in result.offered { found.has(one) and one.obstacles.is_empty() }
  claim every one in found { not one.obstacles.is_empty() or one.saving <= most }
  claim every one in found { one.saving <= (result.held_back?.saving else most) }
  claim if result.held_back is some(held) { found.has(held) and held.saving > most }
  claim every i, later in result.offered {
    every earlier in result.offered[..i] {
      earlier.saving >= later.saving and not share_a_block(earlier.swap, later.swap)
    }
  }

  offered = shortlist(found.filter(it => it.obstacles.is_empty()), count)
  to_beat = offered.first()?.saving else 0
  Advice { offered, held_back: shortlist(found.filter(it => it.saving > to_beat), 1).first() }
}

proof fn only_pairs_help(workload: Workload, layout: Layout, swap: Swap, limit: Int) {
  require layout.has_only(workload.blocks) and limit >= 0
  claim layout.can_make(swap) or saves_at_most(workload, layout, swap, limit)
  claim saves_at_most(workload, layout, swap.flipped(), limit)
    == saves_at_most(workload, layout, swap, limit)
  claim is_allowed(workload, layout, swap.flipped()) == is_allowed(workload, layout, swap)

  order_in_swap_is_ignored(layout, swap)
}

// Up to `count` of the largest savings. No block or tab is in two of them, or one badly placed
// block would fill the whole list.
pub fn shortlist(suggestions: [Suggestion], count: Size) -> List<Suggestion> {
  claim every kept in result { suggestions.has(kept) }
  claim if count > 0 { result.is_empty() == suggestions.is_empty() }
  claim result.size <= count
  claim if result.first() is some(top) {
    every other in suggestions { other.saving <= top.saving }
  }

  claim every i, later in result {
    every earlier in result[..i] {
      earlier.saving >= later.saving and not overlap(earlier.swap, later.swap)
    }
  }

  var kept = List<Suggestion>()
  for suggestion in suggestions.sorted_by(it => -it.saving) {
    if kept.size < count and not kept.any(other => overlap(other.swap, suggestion.swap)) {
      kept.push(suggestion)
    }
  }

  kept
}

spec fn share_a_block(one: Swap, other: Swap) -> Bool {
  opaque

  any block: BlockId { is_traded(block, one) and is_traded(block, other) }
}

spec fn is_traded(block: BlockId, swap: Swap) -> Bool {
  match swap {
    :blocks(one, other) => block == one or block == other
    :tabs(_, _) => false
    :group(members, partner) => members.has(block) or partner.has(block)
  }
}

fn overlap(one: Swap, other: Swap) -> Bool {
  claim result or not share_a_block(one, other)

  match one {
    :tabs(a, b) => other is :tabs(c, d) and (a == c or a == d or b == c or b == d)
    :blocks(a, b) => other.trades(a) or other.trades(b)
    :group(members, partner) =>
      members.any(it => other.trades(it)) or partner.any(it => other.trades(it))
  }
}
