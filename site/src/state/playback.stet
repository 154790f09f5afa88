// Acts out the chosen call on the drawn desktop.
import ../rules/effort { Call, CallId }
import ../rules/frames { Point }
import ../rules/replay { Move, replay }
import ./moving
import ./stage
import ./workspace

const beat = 650ms

var chosen: CallId? = workspace.workload.calls.first()?.id

// How many steps have been acted out, and where the agent's pointer is heading.
pub data Progress { steps_done: Size, pointer: Point }

pub var progress: Progress? = none

pub live call: Call? = workspace.workload.calls.first_where(it => it.id == @chosen)

// An impossible call has no moves.
pub live moves: List<Move> = replay(workspace.screen, @call?.steps else []) else []

pub live moves_shown: List<Move> =
  @moves[..min(@progress?.steps_done else @moves.size, @moves.size)]

task stop_at_edit {
  restart on @moves, moving.board.planned is none

  stop()
}

pub fn choose(id: CallId?) {
  @chosen = id
  if id is not none { stage.show_first_tabs() }
}

pub fn stop() {
  play.stop()
  @progress = none
}

pub action play() {
  restart if running

  show_steps(0)
  for step, move in copy @moves {
    await sleep(beat / 2)
    if move.tab_click is some(title) {
      await glide(step, title)
      stage.show_tab(move.spot.tab)
    }

    stage.scroll(move.spot.tab, move.top_row)
    await glide(step, move.target)
    @progress = Progress { steps_done: step + 1, pointer: move.target }
  }

  await sleep(beat * 2)
  show_steps(0)
  @progress = none
}

fn glide(steps_done: Size, pointer: Point) {
  @progress = Progress { steps_done, pointer }
  await sleep(beat)
}

// Shows the desktop as it is just after a step.
pub fn pause_after(step: Size) {
  play.stop()
  show_steps(step + 1)
}

fn show_steps(count: Size) {
  done = copy @moves[..count]
  stage.show_first_tabs()
  for move in done { stage.show_tab(move.spot.tab) }
  for tab in copy workspace.layout.tabs {
    stage.scroll(tab.id, done.last_where(move => move.spot.tab == tab.id)?.top_row else 0)
  }

  @progress = Progress {
    steps_done: count,
    pointer: done.last()?.target else workspace.screen.start,
  }
}
