// How a virtual desktop is divided into panes. Lengths are in the desktop's own pixels.

// Blocks are a whole number of rows high, and so is the strip of tabs at the top of a pane.
pub const row_height = 40

const min_pane_width = 160

// A pane needs a row for its tabs, and one for its blocks.
const min_pane_rows = 2

pub table Desktop | width: Int | height: Int {
  vga             | 640        | 480
  svga            | 800        | 600
  netbook         | 1024       | 600
  xga             | 1024       | 768
  hd              | 1280       | 720
}

pub fn Desktop.label(self) -> Text { "{@width} × {@height}" }

// Panes are numbered down each column, from the left.
pub table Frame | label: Str           | columns: Size | panes: Size {
  single        | "One pane"           | 1             | 1
  stacked       | "Top and bottom"     | 1             | 2
  two_columns   | "Two columns"        | 2             | 2
  split_right   | "Split on the right" | 2             | 3
  split_left    | "Split on the left"  | 2             | 3
  three_columns | "Three columns"      | 3             | 3
  quarters      | "Four panes"         | 2             | 4
}

table is_split(frame: Frame, column: Int) -> Bool {
  :stacked or :quarters | _ => true
  :split_left           | 0 => true
  :split_right          | 1 => true
  _                     | _ => false
}

pub fn Frame.pane_names(self) -> List<Text> {
  match self {
    :single => ["Main"]
    :stacked => ["Top", "Bottom"]
    :two_columns => ["Left", "Right"]
    :split_right => ["Left", "Top right", "Bottom right"]
    :split_left => ["Top left", "Bottom left", "Right"]
    :three_columns => ["Left", "Middle", "Right"]
    :quarters => ["Top left", "Bottom left", "Top right", "Bottom right"]
  }
}

// A pane is on the same side as one in another frame, and has its name if any pane here does.
pub spec fn Frame.is_where_it_was(self, pane: Size, other: Frame, other_pane: Size) -> Bool {
  @pane_names().get(pane) is some(name)
    and other.pane_names().get(other_pane) is some(was)
    and is_on_the_right(name) == is_on_the_right(was)
    and (name == was or not @pane_names().has(was))
}

spec fn is_on_the_right(name: Str) -> Bool { name is "Right" | "Top right" | "Bottom right" }

// The pane that takes over the tabs of one in another frame. If both have two columns, the tabs
// keep to their side. Otherwise the panes are paired off in order, and the last gets any left over.
pub fn Frame.pane_in_place_of(self, other: Frame, pane: Size) -> Size {
  require pane < other.panes
  claim result < @panes
  claim if @columns == other.columns { @is_where_it_was(result, other, pane) }

  if @columns != 2 or other.columns != 2 { return min(pane, @panes - 1) }
  if pane < other.left_panes() { return min(pane, @left_panes() - 1) }
  min(@left_panes() + pane - other.left_panes(), @panes - 1)
}

fn Frame.left_panes(self) -> Size {
  if is_split(self, 0) { 2 } else { 1 }
}

pub type Percent = Int where 0 <= it <= 100

// Where the dividers are. They're shares of the desktop, so that a layout fits any size of it.
pub data Splits { left: Percent = 50, right: Percent = 67, top: Percent = 50 }

pub table Split | label: Str {
  left          | "First column’s width"
  right         | "Second column’s width"
  top           | "Top pane’s height"
}

pub fn Splits.moved(self, split: Split, to: Percent) -> Splits {
  match split {
    :left => Splits { ..self, left: to }
    :right => Splits { ..self, right: to }
    :top => Splits { ..self, top: to }
  }
}

pub data Point { x: Int, y: Int }

// No desktop is wider or taller than this.
pub const max_length = Desktop.all.map(it => max(it.width, it.height)).max() else 0

pub fn Point.is_in_range(self) -> Bool {
  -max_length <= @x <= max_length and -max_length <= @y <= max_length
}

// The straight-line distance, to the nearest pixel.
pub fn Point.distance_to(self, other: Point) -> Int {
  require @is_in_range() and other.is_in_range()
  claim never panics
  claim result <= 3 * max_length

  // The true distance is within half a pixel of the result. Both sides are doubled and squared.
  spec squared = (other.x - @x) * (other.x - @x) + (other.y - @y) * (other.y - @y)
  claim result >= 0 and 4 * squared < (2 * result + 1) * (2 * result + 1)
  claim result == 0 or (2 * result - 1) * (2 * result - 1) <= 4 * squared

  (across, down) = (other.x - @x, other.y - @y)
  ((4 * (across * across + down * down)).isqrt() + 1) / 2
}

pub data Area { x: Int, y: Int, width: Int, height: Int }

pub fn Area.center(self) -> Point { Point { x: @x + @width / 2, y: @y + @height / 2 } }

// How many rows of blocks a pane of this size shows at once.
pub fn Area.visible_rows(self) -> Int { @height / row_height - 1 }

// A pane lies inside the desktop, and has room for its tabs and for a row of blocks.
pub spec fn Area.is_pane_of(self, desktop: Desktop) -> Bool {
  0 <= @x
    and @x + @width <= desktop.width
    and 0 <= @y
    and @y + @height <= desktop.height
    and @width >= min_pane_width
    and @height >= 2 * row_height
}

pub spec fn Area.covers(self, pixel: Point) -> Bool {
  @x <= pixel.x < @x + @width and @y <= pixel.y < @y + @height
}

pub fn Frame.areas(self, splits: Splits, desktop: Desktop) -> List<Area> {
  claim never panics
  claim result.size == @panes and every area in result { area.is_pane_of(desktop) }

  // Each pixel of the desktop is in just one pane.
  claim every pixel: Point {
    if 0 <= pixel.x < desktop.width and 0 <= pixel.y < desktop.height {
      result.count(area => area.covers(pixel)) == 1
    }
  }

  edges = @column_edges(splits, desktop)
  top = top_height(splits, desktop)
  var areas = List<Area>()
  for column in 0..@columns {
    (x, width) = (edges[column], edges[column + 1] - edges[column])
    if is_split(self, column) {
      areas.push(Area { x, y: 0, width, height: top })
      areas.push(Area { x, y: top, width, height: desktop.height - top })
    } else {
      areas.push(Area { x, y: 0, width, height: desktop.height })
    }
  }

  areas
}

// A line between panes, and the split that moves it.
pub data Seam { key split: Split, line: Area }

pub fn Frame.seams(self, splits: Splits, desktop: Desktop) -> List<Seam> {
  edges = @column_edges(splits, desktop)
  var seams = List<Seam>()
  for column in 1..@columns {
    line = Area { x: edges[column], y: 0, width: 0, height: desktop.height }
    seams.push(Seam { split: if column == 1 { :left } else { :right }, line })
  }

  lower = @areas(splits, desktop).filter(area => area.y > 0)
  if lower.first() is some(first) {
    line = Area { ..first, width: lower.sum(area => area.width), height: 0 }
    seams.push(Seam { split: :top, line })
  }

  seams
}

// Each divider stops where it leaves room for the columns on both sides of it.
fn Frame.column_edges(self, splits: Splits, desktop: Desktop) -> List<Int> {
  var edges: List<Int> = [0]
  for column in 1..@columns {
    wanted = desktop.width * (if column == 1 { splits.left } else { splits.right }) / 100
    last_possible = desktop.width - min_pane_width * (@columns - column)
    edges.push(wanted.clamp(edges[column - 1] + min_pane_width, last_possible))
  }

  edges + [desktop.width]
}

// The divider between stacked panes snaps to the nearest row.
fn top_height(splits: Splits, desktop: Desktop) -> Int {
  rows = (desktop.height * splits.top / 100 + row_height / 2) / row_height
  rows.clamp(min_pane_rows, desktop.height / row_height - min_pane_rows) * row_height
}
