// A project is all that's saved: the blocks, the calls, the requirements, and each layout that's
// been tried.
import json { Json }
import ./blocks { Block, BlockId, Blocks }
import ./effort { Call, CallId, Costs, Workload }
import ./frames { Desktop }
import ./ids { unused_id }
import ./layouts { Layout, TabId }
import ./requirements { Requirement }

pub data NamedLayout { name: Text, layout: Layout }

// `current` is the position of the layout that's being edited.
pub type Project {
  pub readonly workload: Workload,
  pub readonly layouts: List<NamedLayout>,
  pub readonly current: Size = 0,
}
  // Each edit has to keep these, and a project that's read is tested against them.
  claim @current < @layouts.size
  claim every saved in @layouts { saved.layout.has_only(@workload.blocks) }
  claim every call in @workload.calls { call.is_made_of(@workload.blocks) }
  // allow(slow-guard): a project has tens of calls.
  claim every i, a in @workload.calls {
    every j, b in @workload.calls { i == j or a.id != b.id }
  }
  claim every wanted in @workload.requirements { wanted.is_made_of(@workload.blocks) }
  // allow(slow-guard): a project has tens of requirements.
  claim every i, a in @workload.requirements {
    every j, b in @workload.requirements { i == j or not a.clashes_with(b) }
  }

pub Project is Json

// A project that has one layout, and no calls yet.
pub fn Project.new(blocks: Blocks, name: Str, layout: Layout) -> Project {
  require layout.has_only(blocks)

  Project { workload: Workload { blocks }, layouts: [NamedLayout { name, layout }] }
}

pub fn Project.blank() -> Project { Project(Map(), "First layout", blank_layout()) }

pub fn blank_layout() -> Layout {
  var layout = Layout(:two_columns)
  _ = layout.add_tab("Customer", 0)
  _ = layout.add_tab("Actions", 1)
  layout
}

// Reads a saved project, which may have been edited by hand.
pub fn read_project(text: Str) -> Project? { json.try_decode<Project>(text) }

spec fn Project.has_layouts_of(self, other: Project) -> Bool {
  @layouts == other.layouts and @current == other.current
}

spec fn Project.differs_only_in_calls(self, other: Project) -> Bool {
  @workload == Workload { ..other.workload, calls: @workload.calls } and @has_layouts_of(other)
}

spec fn Project.differs_only_in_requirements(self, other: Project) -> Bool {
  @workload == Workload { ..other.workload, requirements: @workload.requirements }
    and @has_layouts_of(other)
}

// The calls are the same, and so are the requirements, the desktop and the weights.
spec fn Project.workload_differs_only_in_blocks(self, other: Project) -> Bool {
  @workload == Workload { ..other.workload, blocks: @workload.blocks }
}

// The layouts that aren't being edited stay as they were saved.
spec fn Project.has_other_layouts_of(self, other: Project) -> Bool {
  @current == other.current
    and @layouts.size == other.layouts.size
    and every at, saved in @layouts { at == @current or saved == other.layouts[at] }
}

pub fn Project.set_costs(edit self, costs: Costs) {
  claim @workload == Workload { ..old @workload, costs } and @has_layouts_of(old self)

  @workload.costs = costs
}

pub fn Project.set_desktop(edit self, desktop: Desktop) {
  claim @workload == Workload { ..old @workload, desktop } and @has_layouts_of(old self)

  @workload.desktop = desktop
}

// A new block is in no layout until it's placed.
pub fn Project.add_block(edit self, block: Block) -> BlockId {
  // It never takes the place of a block that calls may be following.
  claim not (old @workload.blocks).has(result) and @workload.blocks.get(result) == block
  claim every id, was in old @workload.blocks { @workload.blocks.get(id) == was }
  claim @workload_differs_only_in_blocks(old self) and @has_layouts_of(old self)

  id = unused_id(@workload.blocks.keys())
  @workload.blocks[id] = block
  id
}

// Replaces a block, or adds one if there's no `id`. `tab` is where it goes in the current layout.
pub fn Project.save_block(edit self, id: BlockId?, block: Block, tab: TabId?) -> ignorable BlockId {
  claim @workload_differs_only_in_blocks(old self) and @has_other_layouts_of(old self)
  claim every other, was in old @workload.blocks {
    @workload.blocks.get(other) == if other == id { block } else { was }
  }

  claim if id is none { not (old @workload.blocks).has(result) } else { result == id }
  claim @workload.blocks.get(result) == block
  claim moves_only(result, tab, old @layouts[@current].layout, @layouts[@current].layout)

  saved = id else @add_block(block)
  @workload.blocks[saved] = block
  edit layout = @layouts[@current].layout
  if layout.tab_of(saved) == tab { return saved }
  match tab {
    some(chosen) => layout.place_on_top(saved, chosen)
    none => layout.delete(saved)
  }

  saved
}

// The block is on `tab`, unless that has gone, and the others keep their tabs and their order.
spec fn moves_only(block: BlockId, tab: TabId?, was: Layout, now: Layout) -> Bool {
  if was.tab_of(block) == tab or (tab is some(gone) and was.tab(gone) is none) { return now == was }
  now.tab_of(block) == tab
    and now.placements.filter(it => it.block != block)
      == was.placements.filter(it => it.block != block)
    and now.tabs == was.tabs
    and now.has_panes_of(was)
}

// A project that replaces another has many of the same ids, for different blocks.
pub fn Project.stamp_blocks(edit self, stamp: Int) {
  claim every id: BlockId {
    @workload.blocks.get(id) == (old @workload.blocks).get(id).map(was => Block { ..was, stamp })
  }

  claim @workload_differs_only_in_blocks(old self) and @has_layouts_of(old self)

  for _, edit block in @workload.blocks { block.stamp = stamp }
}

pub fn Project.is_in_use(self, block: BlockId) -> Bool {
  @workload.calls.any(call => call.steps.has(block))
    or @workload.requirements.any(wanted => wanted.blocks().has(block))
    or @layouts.any(saved => saved.layout.has(block))
}

// Forgets a block, unless a call, a requirement or a layout still has it.
pub fn Project.discard_block(edit self, block: BlockId) {
  claim @workload_differs_only_in_blocks(old self) and @has_layouts_of(old self)
  claim @workload.blocks.has(block) == @is_in_use(block)
  claim every id, was in old @workload.blocks { id == block or @workload.blocks.get(id) == was }

  if not @is_in_use(block) { @workload.blocks.retain((id, _) => id != block) }
}

pub fn Project.unused_call_id(self) -> CallId {
  claim every call in @workload.calls { call.id != result }

  unused_id(@workload.calls.map(call => call.id))
}

// The id to save a recording under. `original` is the call that it began from, as it was then.
pub fn Project.id_for_recording(self, original: Call?) -> CallId {
  // It replaces that very call, and never another or a later version of it.
  claim every call in @workload.calls { (call.id == result) == (call == original) }

  @workload.calls.first_where(call => call == original)?.id else @unused_call_id()
}

// Replaces the call that has the same id, if there is one.
pub fn Project.save_call(edit self, call: Call) {
  require call.is_made_of(@workload.blocks)
  claim @workload.calls.has(call) and @differs_only_in_calls(old self)
  claim every kept in @workload.calls { kept == call or (old @workload.calls).has(kept) }
  claim every other in old @workload.calls { other.id == call.id or @workload.calls.has(other) }

  match @workload.calls.find_where(other => other.id == call.id) {
    some(at) => @workload.calls[at] = call
    none => @workload.calls.push(call)
  }
}

pub fn Project.delete_call(edit self, id: CallId) {
  claim @workload.calls == (old @workload.calls).filter(call => call.id != id)
  claim @differs_only_in_calls(old self)

  @workload.calls.retain(call => call.id != id)
}

// A requirement that stands in the way of `wanted`, other than the one that it would replace.
pub fn Project.clash_with(self, wanted: Requirement, original: Requirement?) -> Requirement? {
  @workload.requirements.first_where(it => it != original and it.clashes_with(wanted))
}

// Puts a requirement in the place of `original`, or else adds it.
pub fn Project.save_requirement(edit self, wanted: Requirement, original: Requirement? = none) {
  require wanted.is_made_of(@workload.blocks) and @clash_with(wanted, original) is none
  claim @workload.requirements.has(wanted) and @differs_only_in_requirements(old self)
  claim every kept in @workload.requirements {
    kept == wanted or (kept != original and (old @workload.requirements).has(kept))
  }

  claim every other in old @workload.requirements {
    other == original or @workload.requirements.has(other)
  }

  match @workload.requirements.find_where(it => it == original) {
    some(at) => @workload.requirements[at] = wanted
    none => @workload.requirements.push(wanted)
  }
}

pub fn Project.remove_requirement(edit self, unwanted: Requirement) {
  claim @workload.requirements == (old @workload.requirements).filter(it => it != unwanted)
  claim @differs_only_in_requirements(old self)

  @workload.requirements.retain(it => it != unwanted)
}

// Whether two projects are the same, apart from which layout is open.
pub fn Project.has_same_work(self, other: Project) -> Bool {
  claim result == (@current < other.layouts.size and self == Project { ..other, current: @current })

  @workload == other.workload and @layouts == other.layouts
}

pub fn Project.open_layout(edit self, at: Size) {
  require at < @layouts.size
  claim @current == at and @layouts == old @layouts and @workload == old @workload
  claim @has_same_work(old self)

  @current = at
}

// Edits the current layout. It's a panic to place a block that the project doesn't have.
pub fn Project.arrange(edit self, make_change: fn(edit Layout)) {
  // No rearranging changes a recorded call, or another layout.
  claim @workload == old @workload and @has_other_layouts_of(old self)

  var layout = copy @layouts[@current].layout
  make_change(edit layout)
  @set_layout(layout)
}

fn Project.set_layout(edit self, take layout: Layout) {
  require layout.has_only(@workload.blocks)

  @layouts[@current].layout = layout
}

// Adds a layout, and makes it the current one.
pub fn Project.add_layout(edit self, name: Str, layout: Layout) {
  require layout.has_only(@workload.blocks)
  claim @layouts[..@current] == old @layouts and @layouts[@current].layout == layout
  claim @current == @layouts.size - 1 and @workload == old @workload

  @layouts.push(NamedLayout { name, layout })
  @current = @layouts.size - 1
  @rename_layout(name)
}

// A name that's taken gets a number, since layouts are compared by their names.
pub fn Project.rename_layout(edit self, wanted: Str) {
  claim every at, saved in @layouts { at == @current or saved.name != @layouts[@current].name }
  claim @layouts[@current].layout == old @layouts[@current].layout
  claim @workload == old @workload and @has_other_layouts_of(old self)

  others = (@layouts[..@current] + @layouts[@current + 1..]).map(saved => saved.name)
  var name: Text = wanted, number = 1
  while others.has(name) {
    number += 1
    name = "{wanted} {number}"
  }

  @layouts[@current].name = name
}

// The only layout can't be deleted.
pub fn Project.delete_layout(edit self) {
  claim if old @layouts.size == 1 {
    self == old self
  } else {
    @layouts == (old @layouts).without(old @current)
  }

  claim @workload == old @workload

  if @layouts.size == 1 { return }
  _ = @layouts.remove(@current)
  @current = min(@current, @layouts.size - 1)
}
