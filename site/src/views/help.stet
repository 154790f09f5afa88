// Says how to use the page, and exactly what it counts.
import widgets/dialog
import widgets/shortcuts
import ../rules/effort { Part }
import ../state/editors
import ./commands
import ./figures { Count }

table how_counted(part: Part) -> Str {
  :tabs      => "One for each step whose block isn’t on the tab that its pane has open."
  :scrolling => "The fewest rows that bring the block into view. A tab stays where it was scrolled to."
  :pointer   => "A straight line to the middle of the block, by way of its tab if that’s shut."
}

pub view Help() {
  <dialog.Dialog class="help" aria-label="How it works" on.close={editors.close()}>
    <h2>"How it works"</h2>
    <ol>
      <li><b>"Arrange. "</b>"Drag a block to another place, or onto a tab’s title."</li>
      <li><b>"Record. "</b>"Click through each typical call, and say how common it is."</li>
      <li><b>"Improve. "</b>"After each edit, the calls are replayed and every swap is tried."</li>
      <li><b>"Compare. "</b>"Keep each idea as a copy, and export the best."</li>
    </ol>
    <h3>"What’s counted"</h3>
    <p>
      "A call begins with each pane at the top of its first tab, and the pointer in the middle of the desktop."
    </p>
    <dl class="counted">
      for part in Part.all {
        <dt><Count part={part} text={part.label}/></dt>
        <dd>{how_counted(part)}</dd>
      }
    </dl>
    <p><b>"Times used in a day"</b>" is the figure on a block, such as 91×."</p>
    <p><b>"From your last edit"</b>" is the change beside the effort, such as “4.0 s less”."</p>
    <h3>"What swaps keep"</h3>
    <p>
      <b>"In sight"</b>
      " is met if a call’s first step would reach the block with no tab change and no scrolling."
    </p>
    <p>
      <b>"Together"</b>" is met if a group’s blocks are on one tab, with no other between them."
    </p>
    <p>
      <b>"Pinned"</b>
      " blocks stay on their tabs. Pin one by its own button, or all on a tab from the pane’s menu."
    </p>
    <p>
      "A swap is held back if it would break a requirement that’s met, or take a pinned block off its tab."
    </p>
    <h3>"Keys"</h3>
    <p>"To move a block, tab to its handle, press Space, use the arrows, and press Space again."</p>
    <shortcuts.Sheet commands={commands.all}/>
    <footer><button class="primary" on.click={editors.close()}>"Close"</button></footer>
  </dialog.Dialog>
}
