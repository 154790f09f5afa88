// A layout says which pane each tab is in, and which tab each block is on.
import json { Json }
import ./blocks { BlockId, Blocks }
import ./frames { Frame, Splits }
import ./ids { unused_id }

pub type TabId = Int
pub data Tab { key id: TabId, name: Text, pane: Size }

// A pin is part of its block's placement, so it ends when the block leaves the layout.
pub data Placement { key block: BlockId, tab: TabId, is_pinned: Bool = false }

// The tabs of a pane are in order from the left, and the blocks of a tab from the top.
pub type Layout {
  pub readonly frame: Frame,
  pub readonly splits: Splits,
  pub readonly tabs: List<Tab>,
  pub readonly placements: List<Placement>,
}
  // No block is on the screen twice, and none is stranded on a tab or in a pane that has gone.
  // allow(slow-guard): one screen holds tens of blocks.
  claim every i, a in @placements {
    every j, b in @placements { i == j or a.block != b.block }
  }
  // allow(slow-guard): one screen holds a few tabs.
  claim every i, a in @tabs {
    every j, b in @tabs { i == j or a.id != b.id }
  }
  // allow(slow-guard): one screen holds a few tabs.
  claim every placement in @placements { @tabs.any(tab => tab.id == placement.tab) }
  claim every tab in @tabs { tab.pane < @frame.panes }

pub Layout is Json

// A layout that has no tabs yet.
pub fn Layout.new(frame: Frame) -> Layout {
  Layout { frame, splits: even_splits(frame), tabs: [], placements: [] }
}

fn even_splits(frame: Frame) -> Splits {
  if frame.columns == 3 { Splits { left: 33 } } else { Splits {} }
}

pub fn Layout.has(self, block: BlockId) -> Bool {
  @placements.any(placement => placement.block == block)
}

pub fn Layout.has_only(self, known: Blocks) -> Bool {
  @placements.all(placement => known.has(placement.block))
}

pub fn Layout.tab(self, id: TabId) -> Tab? {
  claim (result is none) == @tabs.all(tab => tab.id != id)
  claim every tab in @tabs { tab.id != id or result == tab }

  @tabs.first_where(tab => tab.id == id)
}

pub fn Layout.tab_of(self, block: BlockId) -> TabId? {
  claim (result is not none) == @has(block)
  claim every placement in @placements { placement.block != block or result == placement.tab }

  @placements.first_where(placement => placement.block == block)?.tab
}

pub fn Layout.is_pinned(self, block: BlockId) -> Bool {
  @placements.any(placement => placement.block == block and placement.is_pinned)
}

pub fn Layout.tabs_in(self, pane: Int) -> List<Tab> { @tabs.filter(tab => tab.pane == pane) }

// The tab that's open in this pane when a call begins.
pub fn Layout.first_tab(self, pane: Int) -> TabId? {
  // It's the one that has no other to its left, and is the first that the page draws.
  claim (result is none) == @tabs.all(tab => tab.pane != pane)
  claim every at, tab in @tabs {
    (result == tab.id) == (tab.pane == pane and @tabs[..at].all(other => other.pane != pane))
  }

  claim result == @tabs_in(pane).first()?.id

  @tabs.first_where(tab => tab.pane == pane)?.id
}

pub fn Layout.blocks_on(self, tab: TabId) -> List<BlockId> {
  @placements.filter(placement => placement.tab == tab).map(placement => placement.block)
}

pub spec fn Layout.has_panes_of(self, other: Layout) -> Bool {
  @frame == other.frame and @splits == other.splits
}

spec fn Layout.is_just_above(self, block: BlockId, below: BlockId) -> Bool {
  @tab_of(block) == @tab_of(below) and any at in 1..@placements.size {
    @placements[at - 1].block == block and @placements[at].block == below
  }
}

// Puts a block on a tab, just above the block `before`, or else at the bottom.
pub fn Layout.place(edit self, block: BlockId, tab: TabId, before: BlockId? = none) {
  claim every other: BlockId { other == block or @has(other) == old @has(other) }
  claim if old @has(block) or @tabs.any(it => it.id == tab) { @has(block) }

  // It lands just where it was put, unless that tab has gone, and its pin follows it.
  claim @is_pinned(block) == old @is_pinned(block)
  claim if @tab(tab) is none { self == old self } else { @tab_of(block) == tab }
  claim if @tab(tab) is not none {
    if before is some(below) and below != block and old @tab_of(below) == tab {
      @is_just_above(block, below)
    } else {
      @blocks_on(tab).last() == block
    }
  }

  // The other blocks keep their tabs, their pins and their order.
  claim every other: BlockId {
    other == block
      or (@tab_of(other) == old @tab_of(other) and @is_pinned(other) == old @is_pinned(other))
  }

  claim @placements.filter(it => it.block != block)
    == (old @placements).filter(it => it.block != block)
  claim @tabs == old @tabs and @has_panes_of(old self)

  if not @tabs.any(it => it.id == tab) { return }
  is_pinned = @is_pinned(block)
  @delete(block)
  at = @placements.find_where(it => it.block == before and it.tab == tab) else @placements.size
  @placements.insert(at, Placement { block, tab, is_pinned })
}

// The top of a tab is where a block that has just arrived can be seen.
pub fn Layout.place_on_top(edit self, block: BlockId, tab: TabId) {
  claim if @tab(tab) is none {
    self == old self
  } else {
    @tab_of(block) == tab and @blocks_on(tab).first() == block
  }

  claim @is_pinned(block) == old @is_pinned(block)
  claim @placements.filter(it => it.block != block)
    == (old @placements).filter(it => it.block != block)
  claim @tabs == old @tabs and @has_panes_of(old self)

  if @tab(tab) is none { return }
  is_pinned = @is_pinned(block)
  @delete(block)
  top = @placements.find_where(it => it.tab == tab) else @placements.size
  @placements.insert(top, Placement { block, tab, is_pinned })
}

pub fn Layout.delete(edit self, block: BlockId) {
  claim every other: BlockId { @has(other) == (other != block and old @has(other)) }
  claim @placements == (old @placements).filter(it => it.block != block)
  claim @tabs == old @tabs and @has_panes_of(old self)

  @placements.retain(placement => placement.block != block)
}

pub fn Layout.set_pins(edit self, blocks: [BlockId], is_pinned: Bool) {
  claim every block: BlockId {
    @is_pinned(block)
      == if blocks.has(block) { is_pinned and @has(block) } else { old @is_pinned(block) }
  }

  // Nothing moves.
  claim @placements.size == old @placements.size and every at, was in old @placements {
    @placements[at].block == was.block and @placements[at].tab == was.tab
  }

  claim @tabs == old @tabs and @has_panes_of(old self)

  @placements =
    @placements.map(it => if blocks.has(it.block) { Placement { ..it, is_pinned } } else { it })
}

pub fn Layout.add_tab(edit self, name: Str, pane: Size) -> TabId {
  require pane < @frame.panes
  claim @tabs == old @tabs + [Tab { id: result, name, pane }]
  claim @placements == old @placements and @has_panes_of(old self)

  id = unused_id(@tabs.map(tab => tab.id))
  @tabs.push(Tab { id, name, pane })
  id
}

pub fn Layout.rename_tab(edit self, id: TabId, name: Str) {
  claim @tabs == (old @tabs).map(tab => if tab.id == id { Tab { ..tab, name } } else { tab })
  claim @placements == old @placements and @has_panes_of(old self)

  at = @tabs.find_where(tab => tab.id == id) else return
  @tabs[at].name = name
}

// Makes a tab the first of a pane's, or else the last. Its blocks go with it.
pub fn Layout.move_tab(edit self, id: TabId, pane: Size, is_first: Bool = false) {
  require pane < @frame.panes
  claim @placements == old @placements and @has_panes_of(old self)
  claim @tabs.filter(tab => tab.id != id) == (old @tabs).filter(tab => tab.id != id)
  claim match old @tab(id) {
    some(was) => (if is_first { @tabs.first() } else { @tabs.last() }) == Tab { ..was, pane }
    none => self == old self
  }

  at = @tabs.find_where(tab => tab.id == id) else return
  moved = Tab { ..@tabs.remove(at), pane }
  prove @tabs.filter(tab => tab.id != id) == (old @tabs).filter(tab => tab.id != id)
  @tabs.insert(if is_first { 0 } else { @tabs.size }, moved)
}

// Deletes the tab's blocks too.
pub fn Layout.delete_tab(edit self, id: TabId) {
  claim @placements == (old @placements).filter(it => it.tab != id)
  claim @tabs == (old @tabs).filter(tab => tab.id != id) and @has_panes_of(old self)

  @placements.retain(placement => placement.tab != id)
  @tabs.retain(tab => tab.id != id)
}

pub fn Layout.set_frame(edit self, frame: Frame) {
  claim @placements == old @placements and @frame == frame
  claim @tabs.size == old @tabs.size
    and every at, was in old @tabs { @tabs[at].id == was.id and @tabs[at].name == was.name }

  // Splitting a column, or joining its panes, moves no tab to another column.
  claim if frame.columns == old @frame.columns {
    @splits == old @splits
      and every at, was in old @tabs { frame.is_where_it_was(@tabs[at].pane, old @frame, was.pane) }
  } else {
    every at, was in old @tabs { @tabs[at].pane == min(was.pane, frame.panes - 1) }
  }

  if frame.columns != @frame.columns { @splits = even_splits(frame) }
  @tabs = @tabs.map(tab => Tab { ..tab, pane: frame.pane_in_place_of(@frame, tab.pane) })
  @frame = frame
}

pub fn Layout.set_splits(edit self, splits: Splits) {
  claim self == Layout { ..old self, splits }

  @splits = splits
}

// Two blocks trade places, or two tabs do, along with their blocks. Or the members of a group trade
// places with `partner`, which is one block or another group's members.
pub type Swap =
  | blocks(BlockId, BlockId)
  | tabs(TabId, TabId)
  | group(members: List<BlockId>, partner: List<BlockId>)

// Whether a swap has this block trade places, alone or in a group.
pub fn Swap.trades(self, block: BlockId) -> Bool {
  match self {
    :blocks(one, other) => block == one or block == other
    :tabs(_, _) => false
    :group(members, partner) => members.has(block) or partner.has(block)
  }
}

// A group's swap has no other way round, since its two sides differ in kind.
pub spec fn Swap.flipped(self) -> Swap {
  match self {
    :blocks(one, other) => :blocks(other, one)
    :tabs(one, other) => :tabs(other, one)
    :group(_, _) => self
  }
}

// Whether a swap moves this tab, or a block that's on it.
pub fn Layout.is_affected(self, tab: TabId, swap: Swap) -> Bool {
  match swap {
    :tabs(one, other) => one == tab or other == tab
    else => @blocks_on(tab).any(block => swap.trades(block))
  }
}

// Whether a swap names two different blocks that this layout has, two of its tabs, or two separate
// sets of its blocks.
pub spec fn Layout.can_make(self, swap: Swap) -> Bool {
  match swap {
    :blocks(one, other) => one != other and @has(one) and @has(other)
    :tabs(one, other) => one != other and @tab(one) is not none and @tab(other) is not none
    :group(members, partner) => @has_separately(members, partner)
  }
}

fn Layout.has_separately(self, one: [BlockId], other: [BlockId]) -> Bool {
  not one.is_empty()
    and not other.is_empty()
    and one.all(block => @has(block) and not other.has(block))
    and other.all(block => @has(block))
}

spec fn traded(id: Int, one: Int, other: Int) -> Int {
  if id == one { other } else if id == other { one } else { id }
}

// The tabs are the same, and so are the blocks and their pins.
spec fn Layout.has_parts_of(self, was: Layout) -> Bool {
  @tabs == was.tabs and @has_panes_of(was) and every block: BlockId {
    @has(block) == was.has(block) and @is_pinned(block) == was.is_pinned(block)
  }
}

// All of each side is on a tab that the other came from, and the other blocks keep their tabs.
spec fn Layout.has_traded_tabs(self, was: Layout, one: [BlockId], other: [BlockId]) -> Bool {
  @has_parts_of(was)
    and (any host in other {
      every block in one { @tab_of(block) == was.tab_of(host) }
    })
    and (any host in one {
      every block in other { @tab_of(block) == was.tab_of(host) }
    })
    and every block: BlockId {
      one.has(block) or other.has(block) or @tab_of(block) == was.tab_of(block)
    }
}

pub fn Layout.swapped(self, swap: Swap) -> Layout {
  claim never panics
  claim every block: BlockId { result.has(block) == @has(block) }
  claim every known: Blocks { result.has_only(known) == @has_only(known) }
  claim every block: BlockId { result.is_pinned(block) == @is_pinned(block) }
  claim result.has_panes_of(self)
  claim if not @can_make(swap) { result == self }

  // Each of two blocks gets the other's tab and position, and no third one moves.
  claim if @can_make(swap) and swap is :blocks(one, other) {
    result.tabs == @tabs
      and result.placements.size == @placements.size
      and every at, was in @placements {
        result.placements[at].block == traded(was.block, one, other)
          and result.placements[at].tab == was.tab
      }
  }

  // Each of two tabs gets the other's pane and position, and keeps its own name and blocks.
  claim if @can_make(swap) and swap is :tabs(one, other) {
    result.placements == @placements and result.tabs.size == @tabs.size and every at, was in @tabs {
      result.tabs[at].id == traded(was.id, one, other)
        and result.tabs[at].pane == was.pane
        and result.tab(was.id)?.name == was.name
    }
  }

  claim if @can_make(swap) and swap is :group(members, partner) {
    result.has_traded_tabs(self, members, partner)
  }

  var layout = copy self
  match swap {
    :blocks(one, other) => layout.swap_blocks(one, other)
    :tabs(one, other) => layout.swap_tabs(one, other)
    :group(members, partner) => layout.swap_group(members, partner)
  }

  layout
}

// So a search needs to try each pair only one way round.
pub proof fn order_in_swap_is_ignored(layout: Layout, swap: Swap) {
  claim layout.swapped(swap.flipped()) == layout.swapped(swap)
}

fn Layout.swap_blocks(edit self, one: BlockId, other: BlockId) {
  i = @placements.find_where(placement => placement.block == one) else return
  j = @placements.find_where(placement => placement.block == other) else return
  (@placements[i].tab, @placements[j].tab) = (@placements[j].tab, @placements[i].tab)
  @placements.swap(i, j)
}

// The lowest blocks of the two sides trade places, and then the others follow them.
fn Layout.swap_group(edit self, members: [BlockId], partner: [BlockId]) {
  claim never panics
  claim if old @has_separately(members, partner) {
    @has_traded_tabs(old self, members, partner)
  } else {
    self == old self
  }

  if not @has_separately(members, partner) { return }
  (ours, theirs) = (@in_order(members), @in_order(partner))
  prove ours.has(members[0]) and theirs.has(partner[0])
  (our_lowest, their_lowest) = (ours[ours.size - 1], theirs[theirs.size - 1])
  @swap_blocks(our_lowest, their_lowest)
  prove @has_parts_of(old self)
  prove every block: BlockId {
    @tab_of(block) == old @tab_of(traded(block, our_lowest, their_lowest))
  }

  @stack_above(our_lowest, ours)
  @stack_above(their_lowest, theirs)
  prove every block in members { @tab_of(block) == old @tab_of(their_lowest) }
  prove every block in partner { @tab_of(block) == old @tab_of(our_lowest) }
}

fn Layout.in_order(self, blocks: [BlockId]) -> List<BlockId> {
  claim every block: BlockId { result.has(block) == (blocks.has(block) and @has(block)) }

  @placements.filter(it => blocks.has(it.block)).map(it => it.block)
}

fn Layout.stack_above(edit self, lowest: BlockId, blocks: [BlockId]) {
  proved require @has(lowest) and every block in blocks { @has(block) }
  claim never panics
  claim @has_parts_of(old self)
  claim every block: BlockId {
    @tab_of(block) == old @tab_of(if blocks.has(block) { lowest } else { block })
  }

  tab = @tab_of(lowest) else panic("the lowest block is in the layout")
  for at, block in blocks {
    invariant @has_parts_of(old self)
    invariant every id: BlockId {
      @tab_of(id) == old @tab_of(if blocks[..at].has(id) { lowest } else { id })
    }

    if block != lowest { @place(block, tab, before: lowest) }
  }
}

fn Layout.swap_tabs(edit self, one: TabId, other: TabId) {
  claim @placements == old @placements

  i = @tabs.find_where(tab => tab.id == one) else return
  j = @tabs.find_where(tab => tab.id == other) else return
  (@tabs[i].pane, @tabs[j].pane) = (@tabs[j].pane, @tabs[i].pane)
  @tabs.swap(i, j)
}
