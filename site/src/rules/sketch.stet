// A still picture of a layout as a call finds it, for thumbnails and reports.
import ./blocks { Kind }
import ./effort { Workload }
import ./frames { Area, row_height }
import ./layouts { Layout }
import ./screens { Screen, Spot, tab_width }

pub type Look = pane | open_tab | shut_tab | block(Kind)
pub data Shape { look: Look, area: Area, label: Text = "" }

pub table fill(look: Look) -> Literal {
  :pane           => "#ffffff"
  :open_tab       => "#b9c6f5"
  :shut_tab       => "#e2e6ee"
  :block(:field)  => "#eef1f6"
  :block(:notes)  => "#fbf1d7"
  :block(:button) => "#dbe3fb"
}

// Shapes come in the order to paint them.
pub fn sketch(workload: Workload, layout: Layout) -> List<Shape> {
  var shapes = List<Shape>()
  for pane, area in layout.frame.areas(layout.splits, workload.desktop) {
    shapes.push(Shape { look: :pane, area: inset(area, 2, 2) })
    tabs = layout.tabs_in(pane)
    width = tab_width(area, tabs.size)
    for at, tab in tabs {
      title = Area { x: area.x + at * width, y: area.y, width, height: row_height }
      shapes.push(Shape {
        look: if at == 0 { :open_tab } else { :shut_tab },
        area: inset(title, 2, 2),
        label: tab.name,
      })
    }
  }

  for id, spot in Screen(layout, workload.blocks, workload.desktop).spots {
    area = visible_part(spot) else continue
    block = workload.block(id)
    shapes.push(Shape { look: :block(block.kind), area: inset(area, 8, 3), label: block.name })
  }

  shapes
}

fn visible_part(spot: Spot) -> Area? {
  rows = min(spot.rows, spot.area.visible_rows() - spot.first_row)
  if rows <= 0 or not spot.is_on_first_tab { return none }
  Area {
    ..spot.area,
    y: spot.area.y + (1 + spot.first_row) * row_height,
    height: rows * row_height,
  }
}

fn inset(area: Area, across: Int, down: Int) -> Area {
  Area {
    x: area.x + across,
    y: area.y + down,
    width: max(area.width - 2 * across, 0),
    height: area.height - 2 * down,
  }
}
