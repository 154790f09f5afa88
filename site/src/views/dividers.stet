// The lines between the panes, which resize them.
import extra/panes/divider { Divider }
import ../rules/frames { Seam, row_height }
import ../state/resizing
import ../state/stage
import ../state/workspace

pub view Dividers() {
  for seam in workspace.layout.frame.seams(workspace.layout.splits, workspace.workload.desktop) {
    <SeamDivider seam={seam}/>
  }
}

view SeamDivider(seam: Seam) {
  var grabbed_at = 0
  var scale = 1.0

  live desktop = workspace.workload.desktop
  live is_stacked = seam.split == :top
  live position = if @is_stacked { seam.line.y } else { seam.line.x }
  live whole = if @is_stacked { @desktop.height } else { @desktop.width }

  fn measure() { @scale = stage.scale() else 1.0 }

  fn follow(distance: Int) {
    if distance == 0 { return resizing.cancel() }
    percent = 100.0 * (F64(@grabbed_at) + F64(distance) / @scale) / F64(@whole)
    resizing.try_splits(
      workspace.layout.splits.moved(seam.split, percent.round().to_int_clamped(0, 100))
    )
  }

  <Divider
    class="seam"
    label={seam.split.label}
    size={@position}
    least={0}
    most={@whole}
    is_stacked={@is_stacked}
    step={(F64(row_height) * @scale).to_int_clamped(1, 1000)}
    style.--x={seam.line.x}
    style.--y={seam.line.y}
    style.--across={seam.line.width}
    style.--down={seam.line.height}
    on.focus={measure()}
    on.grab={
      measure()
      @grabbed_at = @position
    }
    on.move={follow(value)}
    on.release={resizing.keep_splits()}
  />
}
