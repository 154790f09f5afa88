// The chosen call, step by step, with what each step takes.
import icons { Icon }
import ../rules/blocks { BlockId }
import ../rules/effort { Call, Part, Tally }
import ../rules/replay { Move }
import ../state/edits
import ../state/playback
import ../state/recorder
import ../state/workspace
import ./controls { IconButton }
import ./figures { Count }

pub view StepStrip() {
  if playback.call is some(call) {
    <section class="strip panel">
      <Heading call={call}/>
      <ol class="steps">
        for step, id in call.steps key step {
          <li>
            <button
              class="plain step"
              aria-pressed={playback.progress?.steps_done == step + 1}
              disabled={playback.moves.is_empty()}
              on.click={playback.pause_after(step)}
            >
              <StepLabel number={step + 1} block={id} move={playback.moves.get(step)}/>
            </button>
          </li>
        }
      </ol>
    </section>
  } else if not workspace.workload.calls.is_empty() {
    <p class="strip note">"Choose a call to see its way through this layout."</p>
  }
}

view Heading(call: Call) {
  <div class="spread">
    if playback.play.running {
      <button class="small" on.click={playback.stop()}><Icon name={icons.square}/>"Stop"</button>
    } else {
      <button class="small primary" disabled={playback.moves.is_empty()} on.click={playback.play()}>
        <Icon name={icons.play}/>"Replay"
      </button>
    }
    <h2>{call.name}</h2>
    <IconButton label="Edit this call" icon={icons.pencil} on.click={recorder.start(copy call)}/>
    <IconButton
      label="Delete this call"
      icon={icons.trash_2}
      on.click={edits.change(it => it.delete_call(call.id))}
    />
    <IconButton label="Hide the route" icon={icons.x} on.click={playback.choose(none)}/>
  </div>
}

pub view StepLabel(number: Int, block: BlockId, move: Move?) {
  <span class="step-label">
    <span class="step-name">
      <span class="muted">"{number} "</span>{workspace.block(block).name}
    </span>
    if move is some(made) {
      tally = Tally.of([made])
      <span class="counts">
        for part in Part.all {
          if part == :pointer or tally.amount(part) > 0 {
            <Count part={part} text={tally.amount(part).with_commas()}/>
          }
        }
      </span>
    } else if not workspace.layout.has(block) {
      <b class="danger">"Not in this layout"</b>
    }
  </span>
}
