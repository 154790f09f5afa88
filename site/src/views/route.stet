// The pointer's way through the chosen call, drawn over the desktop.
import icons { Icon }
import ../rules/frames { Point }
import ../rules/replay { Move }
import ../state/playback
import ../state/stage
import ../state/workspace

pub view Route(moves: [Move]) {
  (desktop, start) = (workspace.workload.desktop, workspace.screen.start)

  <div class="route" aria-hidden="true">
    <svg viewBox="0 0 {desktop.width} {desktop.height}">
      if not moves.is_empty() {
        <circle cx={start.x} cy={start.y} r="5" data-part="pointer"/>
      }
      for step, move in moves key step {
        from = if step == 0 { start } else { moves[step - 1].target }
        if move.tab_click is some(title) {
          <line x1={from.x} y1={from.y} x2={title.x} y2={title.y} data-part="pointer"/>
          <circle cx={title.x} cy={title.y} r="16" data-part="tabs"/>
        }
        last = move.tab_click else from
        <line x1={last.x} y1={last.y} x2={move.target.x} y2={move.target.y} data-part="pointer"/>
      }
    </svg>
    for target in Set.of(moves.map(move => move.target)) key target {
      <StepNumbers target={target} moves={moves}/>
    }
    if playback.progress is some(progress) {
      <span id="agent-pointer" style.--x={progress.pointer.x} style.--y={progress.pointer.y}>
        <Icon name={icons.mouse_pointer_2}/>
      </span>
    }
  </div>
}

// Several steps can end at one point. A number names its block if that isn't the one under it.
view StepNumbers(target: Point, moves: [Move]) {
  <span class="step-numbers" style.--x={target.x} style.--y={target.y} data-part="pointer">
    for step, move in moves key step {
      if move.target != target { continue }
      if stage.is_showing(move) {
        <span class="step-number">"{step + 1}"</span>
      } else {
        <span class="step-number unseen">"{step + 1} {workspace.block(move.spot.block).name}"</span>
      }
    }
  </span>
}
