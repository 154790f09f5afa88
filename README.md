# Call Agent Screen Arranger

A page for laying out a call center agent's screen. It replays typical calls after every edit, counts the tab changes, scrolling and pointer travel that they take, and suggests swaps that would lower the effort. It has no server, and saves in the browser.

It's written in Stet, whose pages are experimental. It has only been tried in Chromium.

    stet run --watch    # serves it at http://127.0.0.1:8080, and needs Node 22.15 or later
    stet prove
    stet test           # needs Chromium

## Using it

A first visit opens a sample help desk. The Project menu starts an empty one, or saves yours to a file.

1. **Arrange.** Drag blocks between panes, or onto a tab's title. Drag the lines between panes to resize them, and use a pane's menu for its tabs. Deleted blocks wait on a shelf, and edits can be undone.
2. **Record a call** by clicking its blocks in order, and say how many times a day it comes. Choose a call to see its route, or to watch it replayed.
3. **Swap.** Take a suggestion, or let "Keep swapping" take the best until none helps. That isn't always the best layout possible, and it knows nothing of which blocks belong together.
4. **Compare and export.** "Try a copy" keeps the layout that you have, to compare with. A layout exports as a report, with its picture, its measurements and its effort, or as a CSV breakdown.

## What's counted

The brief leaves these open, so they're this page's choices.

- A call begins with each pane at the top of its first tab, and the pointer in the middle of the desktop. Getting back there between calls is free.
- A step takes a **tab change** if its block isn't on the tab that its pane has open.
- **Scrolling** is the fewest 40-pixel rows that show the whole block, or its top if it's taller than the pane. A tab stays where it was scrolled to.
- **Pointer travel** is a straight line to the middle of what shows of the block, by way of its tab if that's shut.
- **Effort** turns those three into time, and multiplies each call by how common it is. The weights begin at 1.2 s a tab change, 0.2 s a row and 1.5 s for 1,000 pixels. They're guesses, and can be changed.
- Blocks, calls, weights and the desktop's size are shared by all layouts. Deleting a block takes it out of just one layout. Impossible calls are left out of that layout's totals, with a warning.

## The rules, and how they're checked

Some of the proofs assume that scoring doesn't panic, as it would for a layout with an unknown block. That such a project can't be opened or made is only tested.

| Rule | Proved | Only tested |
|-|-|-|
| Calls follow their blocks | Each step is replayed on the tab and in the pane where the layout now has its block. | The block's place within its tab, and that a drag puts it where it was dropped. |
| A call that needs a deleted block is impossible | A call is impossible just when the layout lacks one of its blocks. Moving or swapping blocks or tabs, or changing the set of panes, loses no block. | Naming the missing blocks. |
| Tab changes are exact | A step counts one just when its tab differs from the last one used in its pane, or else from that pane's first. The day's count is the sum of each call's, times how common it is. | Finding which tab is a pane's first. |
| A swap is suggested only if it lowers the weighted effort | Replaying the calls after a suggested swap gives a lower effort, by just the saving that it states, and makes no call impossible. If any swap that was tried helps, one is suggested. | That every pair is tried, that the largest savings come first, and that none is left over from before an edit. |
| The best layout can take every call | It has no impossible call, and no other such layout takes less effort. There's a best whenever some layout can take every call. | Counting a layout's impossible calls, and that the best is the one that's exported. |
| A layout is well formed | No block is in it twice, or on a tab or in a pane that has gone. That covers one read from a file. | That the panes fill the desktop without overlapping. |

The counts of scrolling and pointer travel, and turning counts into time, are only tested. They're compared with figures worked out by hand, and scrolling with a slow model too.

All that the page draws, saves and exports is only tested. The page tests read back its figures, check that blocks are drawn where the replay counts them to be, and try interrupted drags, half-filled forms and two browser tabs at once.

## The code

In site/src, rules/ has the types, plain functions and claims, state/ has the vars, and views/ has the markup and its styles.

The page uses Stet's look, icons, dialogs, toasts, tabs, menus, tooltips, shortcuts, file button, extra/sortable, extra/data_table, extra/undo and the divider of extra/panes. These parts were left:

- `Panes` itself sizes panes in the browser's pixels. Here they have to be just where the replay takes them to be, on a desktop that's drawn to scale.
- extra/zoomable pans by dragging, which is how blocks are moved, and the desktop already fits its space.
- widgets/combobox isn't needed, since each choice is from a short list.
- The exported report has a plain table, since it's a file with no script.
