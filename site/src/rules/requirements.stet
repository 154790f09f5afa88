// What the screen must keep, and whether a layout does.
import ./blocks { BlockId, Blocks }
import ./layouts { Layout }
import ./replay { replay }
import ./screens { Screen }

// No two of a project's requirements are the same, so they need no ids.
pub type Requirement = in_sight(block: BlockId) | together(name: Text, members: List<BlockId>)

pub fn Requirement.blocks(self) -> List<BlockId> {
  match self {
    :in_sight(block) => [block]
    :together(_, members) => members
  }
}

// Its blocks are known, and a group has two or more different ones.
pub fn Requirement.is_made_of(self, known: Blocks) -> Bool {
  match self {
    :in_sight(block) => known.has(block)
    :together(_, members) => members.size >= 2
      and members.all(block => known.has(block) and members.count(it => it == block) == 1)
  }
}

// A block is in one group at most, and is required in sight just once.
pub fn Requirement.clashes_with(self, other: Requirement) -> Bool {
  match (self, other) {
    (:in_sight(block), :in_sight(theirs)) => block == theirs
    (:together(_, members), :together(_, theirs)) => members.any(block => theirs.has(block))
    else => false
  }
}

// Why a requirement is broken.
pub type Breach =
  | missing(List<BlockId>)
  | out_of_sight(is_tab_shut: Bool, rows_to_scroll: Int)
  | on_several_tabs
  | split_by(List<BlockId>)

// The block is on its pane's first tab, and either fits in the pane from there or is at its top.
spec fn is_in_sight(block: BlockId, screen: Screen) -> Bool {
  screen.spots.get(block) is some(spot)
    and spot.is_on_first_tab
    and (spot.first_row == 0 or spot.first_row + spot.rows <= spot.area.visible_rows())
}

// The blocks are all on one tab, and whatever is between two of them there is another of them.
spec fn are_together(members: [BlockId], layout: Layout) -> Bool {
  placed = layout.placements
  members.all(block => layout.has(block)) and every i, upper in placed {
    every k, lower in placed {
      if members.has(upper.block) and members.has(lower.block) {
        upper.tab == lower.tab
          and every j in i..k { placed[j].tab != upper.tab or members.has(placed[j].block) }
      }
    }
  }
}

// `screen` is where the layout puts its blocks.
pub spec fn Requirement.is_met(self, layout: Layout, screen: Screen) -> Bool {
  match self {
    :in_sight(block) => is_in_sight(block, screen)
    :together(_, members) => are_together(members, layout)
  }
}

pub fn Requirement.breach(self, layout: Layout, screen: Screen) -> Breach? {
  claim never panics
  claim (result is none) == @is_met(layout, screen)

  match self {
    :in_sight(block) => sight_breach(block, screen)
    :together(_, members) => group_breach(members, layout)
  }
}

fn sight_breach(block: BlockId, screen: Screen) -> Breach? {
  claim (result is none) == is_in_sight(block, screen)

  moves = replay(screen, [block]) else return :missing([block])
  (is_tab_shut, rows) = (moves[0].tab_click is not none, moves[0].rows_scrolled)
  if is_tab_shut or rows > 0 { :out_of_sight(is_tab_shut, rows) } else { none }
}

fn group_breach(members: [BlockId], layout: Layout) -> Breach? {
  claim (result is none) == are_together(members, layout)

  missing = members.filter(block => not layout.has(block))
  if not missing.is_empty() { return :missing(missing) }

  top = try layout.placements.find_where(it => members.has(it.block))
  bottom = try layout.placements.find_last_where(it => members.has(it.block))
  (span, tab) = (layout.placements[top..bottom + 1], layout.placements[top].tab)
  if span.any(it => it.tab != tab and members.has(it.block)) { return :on_several_tabs }

  between = span.filter(it => it.tab == tab and not members.has(it.block))
  if between.is_empty() { none } else { :split_by(between.map(it => it.block)) }
}
