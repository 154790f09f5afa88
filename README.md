# Call Agent Screen Arranger

A page for laying out a call center agent's screen. It replays typical calls after every edit, counts the tab changes, scrolling and pointer travel that they take, and suggests swaps that would lower the effort. It has no server, and saves in the browser.

It's written in Stet, whose pages are experimental. It has only been tried in Chromium.

    stet run --watch    # serves it at http://127.0.0.1:8080, and needs Node 22.15 or later
    stet prove
    stet test           # needs Chromium

## Using it

A first visit opens a sample help desk. The Project menu starts an empty one, or saves yours to a file.

1. **Arrange.** Drag blocks between panes, or onto a tab's title. Drag the lines between panes to resize them, and use a pane's menu for its tabs. If you split a column or join its panes, tabs keep to their side. Deleted blocks wait on a shelf, and edits can be undone.
2. **Record a call** by clicking its blocks in order, and say how many times a day it comes. Choose a call to see its route, or to watch it replayed.
3. **Say what must stay,** with requirements and pins.
4. **Swap.** Take a suggestion, take those that are listed with "Swap all", or let "Keep swapping" take the best until none is left. It stops sooner if you begin an edit, open a menu, type a "times a day" or leave "Arrange", and its swaps are one step for Undo. The result isn't always the best layout possible. A swap takes no account of a tab's title. While a call is impossible on the open layout, no swap is offered or made, and the page names the blocks that are missing.
5. **Compare and export.** "Try a copy" keeps the layout that you have, to compare with. Any layout exports as a report, with its picture, its measurements, its effort and its requirements, or as a CSV breakdown.

## Dropping a block

In a drag, where the pointer is when you let go decides, and the pane or the shelf under it is outlined.

- On a tab's title, the block goes to the top of that tab. A tab opens as a block passes over its title.
- Anywhere else in a pane, its scroll bar and its strip of tabs included, it goes to the nearest position on the open tab.
- On the shelf or its heading, it's deleted.
- Anywhere else, or in a pane that has no tab, nothing changes.

## Requirements and pins

Requirements are shared by all layouts. The page lists each as met or broken, with the reason, and marks its blocks. Under the day's effort, it says how many the open layout breaks, if any.

- **In sight** names a block. It's met if a call's first step would reach that block with no tab change and no scrolling. So a block that's taller than its pane is in sight if it's at the top. The form doesn't offer a block that's already required in sight.
- **Together** is a named group of two or more blocks. It's met if they're on one tab, in any order, with no other block between them. A block is in one group at most.
- A layout that lacks one of a requirement's blocks breaks it, and such a block can't be discarded. Your own edits are never refused for breaking one.

A **pin** belongs to one layout, and keeps swaps from taking its block to another tab. The block may move within its tab, and the tab may be swapped. A block's own button pins it, and a pane's menu pins all on the open tab. A pin follows its block when you move it or copy the layout, and ends when the block leaves the layout.

Neither changes any count or effort, but they decide what's advised:

- A swap is **held back** if it would take a pinned block off its tab, or break a requirement that's now met. One that's already broken holds nothing back, and earns no swap that doesn't lower the effort.
- A group that's together can be swapped as one, with a block outside it or another such group. Each takes the other's place and keeps its own order. In a tie, a swap of two tabs or two blocks comes first.
- The suggestions are the best swaps that aren't held back, and no block is in two of them, alone or in its group. If one that's held back would save more than them all, the best such is shown, with all that's in its way.
- The best layout has the least effort of those that take every call and meet every requirement. If there's none, the page says why.

## Swap all

"Swap all" is under the list whenever that has two or more suggestions, unless "Keep swapping" is running. It makes the listed swaps from the top down, as one edit, and no others. Beside it are how many it makes and what they save together, which can be more or less than the sum of their separate savings, and even less than the first one's.

It makes only the list that was showing when the press began. If that changes during the press, as it does when the click saves a typed "times a day", no swap is made. A double click acts once, as do two clicks or taps on it within half a second.

Swaps that are fine by themselves can together break a requirement that's now met, or fail to lower the effort. No advice may do either, so in just those cases "Swap all" leaves some out. It goes down the list, and skips each swap that, after those it has kept, would break such a requirement or save nothing more. The first is always made. The page names each that's left out, and says why, before you click.

## Saving

Each edit is saved at once, where it outlasts a crash of the browser. The browser asks before you leave a recording, an open form, a "times a day" that's typed but not saved, or edits that it had no room for. If a saved project can't be read, the page shows the sample, and the Project menu can save the unreadable one to a file.

If the browser has no room for an edit, or refuses it, the edit stays on the page, and a warning that can't be dismissed points to "Save to a file". Once there's room, the next edit saves them all, even if another browser tab has opened a layout.

**If another browser tab edits the project while yours has unsaved edits, yours can't save.** It keeps its own work on the page, overwrites nothing, and says why in the warning. The two aren't merged. To keep yours, save it to a file, reload, and open the file, which replaces the other tab's.

A click outside a form does nothing. Cancel or Escape closes it. A reload clears Undo, and a deleted layout or call is then gone.

**After the page is updated, reload every browser tab that has it open.** One that's still running a page from before requirements and pins drops them all when it saves, and doesn't say so.

With several browser tabs:

- They share one open layout. Opening another, in any of them, leaves Undo and Redo working in all of them. Any other change in one clears Undo and Redo in the rest.
- One that has unsaved edits doesn't follow the others until it has saved them.
- Any other that has missed a save, as a frozen tab can, refuses its next edit, Undo or Redo, says so and catches up. A recording or a form keeps all that was entered, and saving it again puts it on top of the newer project. A "times a day" stays in its field too, outlined, until you go back to it and press Enter or leave it.
- A typed "times a day" is kept only while its call is there, with the same name and steps. Otherwise it's dropped, and the page says so. Opening another project always drops it, even if that has the same call.
- A recording leaves out the steps whose blocks have been discarded, or replaced along with the project, and says so.
- If a call changes while you're editing it, yours is saved as a new call.
- A menu closes if the open layout's tabs or panes change, or if a layout is opened, added, renamed or deleted. Undo's keys can do that too. Opening a pane's menu stops a replay, which would change tabs under it.
- A form closes if its block, the layout's name, tabs or panes, or the weights change, or if another layout is opened.
- A requirement's form closes only if that requirement is changed or removed. It leaves out blocks that have been discarded, and says so. If what it asks for now clashes with another requirement, it names that one, and can't be saved until the clash is gone.

## What's counted

- A call begins with each pane at the top of its first tab, and the pointer in the middle of the desktop. Getting back there between calls is free, so the counts are too low for a desktop that doesn't reset itself.
- A step takes a **tab change** if its block isn't on the tab that its pane has open.
- **Scrolling** is the fewest 40-pixel rows that show the whole block, or its top if it's taller than the pane. A tab stays where it was scrolled to.
- **Pointer travel** is a straight line to the middle of what shows of the block, by way of its tab if that's shut.
- **Effort** turns those three into time, and multiplies each call by how common it is. The weights begin at 1.2 s a tab change, 0.2 s a row and 1.5 s for 1,000 pixels. They're guesses that you can change, and they can decide which layout is best.
- Blocks, calls, weights and the desktop's size are shared by all layouts. Deleting a block takes it out of just one layout. Impossible calls are left out of that layout's totals, with a warning.

## The rules, and how they're checked

The proofs are about the calculations and edits in site/src/rules, and `stet prove --list-claims` lists them. These gaps apply to every rule below:

- What the page draws, saves and exports is only tested, and so is what a click or a key asks for. REVIEWS.md lists the bugs that have been found there.
- The proofs say nothing about a project so large that a total overflows or memory runs out.
- They take a few short definitions on trust, such as whether a layout has a block. Those about the search for swaps also rely on Stet's experimental model of a page.

| Rule | Proved | Only tested |
|-|-|-|
| Calls follow their blocks | Each step is replayed in the pane, on the tab and at the row where the layout now has its block. Rearranging a layout changes no call, and no other layout. A recording gets a new id, or that of the very call that it began from. | That a recording has the blocks that were clicked. |
| A call that needs a deleted block is impossible | A call is impossible just when the layout lacks one of its blocks, and the count of such calls is exact. | Naming the blocks that one call is missing. |
| Tab changes are exact | A step counts one just when its tab differs from the last one used in its pane, or else from that pane's leftmost. | |
| Scrolling and pointer travel are as described above | Each step scrolls the fewest rows from where its tab was left. Its travel is by straight lines, each to the nearest pixel, and ends inside the block's pane. | Just where the dividers fall, and how wide a tab's title is. |
| Effort is weighted | A call's counts are the sum of its steps'. The day's counts and effort are the sum of each possible call's, times how common it is, and the effort has all three counts at their weights. | How the effort is split among the three counts, how it's rounded, and the number of calls in a day. |
| A swap is suggested only if replaying all the calls shows a lower weighted effort | A swap is suggested only if every call is possible, both before it and after. Replaying them after it gives a lower effort, by just the saving that it states. A search offers nothing only if a call is impossible, or each swap of blocks, tabs or groups is held back or doesn't help. Only a swap that's held back can save more than the first that's offered. The offers go from the largest saving down, and no block is in two of them. The list of missing blocks has just those that a call needs and the layout lacks, once each. | That none is left over from before an edit, which ones follow the first, who wins a tie, and that "Keep swapping" makes only offered swaps. |
| Requirements are met or broken as described above | A block is in sight just when it's on its pane's first tab, and fits in the pane from there or is at its top. A group is together just when the layout has all its blocks on one tab, with no other between them. The list that the page and the report draw has every requirement, with that verdict. | The reason that's given, the marks on blocks, the number that's shown under the effort, and that requirements and pins change no count. |
| No swap that's offered breaks a met requirement, or takes a pinned block off its tab | After any offered swap, each requirement that was met still is, and each pinned block is on the tab that it was on. Only a group that's together is swapped as one. | That the page makes only offered swaps, and that none is left over from before a new requirement or pin. |
| "Swap all" makes only listed swaps, and saves just what it says | Given a list, it makes only swaps from that list, and loses no block. If it makes any, the effort falls by just the saving that it works out. It breaks no met requirement, and takes no pinned block off its tab. It makes the whole list, in order, unless that would do such harm or fail to lower the effort. Then it names each swap that it leaves out, and still makes the first if that's fine alone. | That it's given the list you saw when the press began. Which of the others are left out, the reason that's given, and the order of those that remain. When the button shows, that just the open layout changes, and that one Undo puts it back. |
| A better swap that's held back is shown | If every call is possible, a search gives one just when some swap would save more than all that are offered. It's the swap that saves most, its saving is as stated, and it lists just the requirements and pins in its way. | What the page says of it. |
| A pin follows its block | Placing a block or making a swap changes no pin. Only a block that's in the layout has one, and pinning moves nothing. | That a copy has the same pins, and that a block which is put back has none. |
| The best layout takes every call and meets every requirement | It has every block that a call needs and meets every requirement, and no other such layout takes less effort. There's a best just when there are calls and such a layout. Each layout's list of broken requirements is exact. | That the first of a tie wins, the reason that's given when there's no best, and that the best is the one that's exported. |
| An edit moves only what it names | A placed block lands on the chosen tab, in the chosen position. Swapped blocks or tabs trade places. Placing, deleting or such a swap leaves the other blocks on their tabs and in order. In a group's swap, each side goes to the other's tab, and no other block changes tabs. Moving a tab or changing the set of panes loses no block, and splitting or joining a column moves no tab to the other side. Saving a block moves no other, and saving or deleting a call or a requirement changes nothing else. | The order of the blocks after a group's swap. That a drag, a menu or a form asks for the right edit, that the project keeps it, and that a pane is where its name says. |
| A menu, a drop or a typed count changes only what it was aimed at | Only what the row above says of the edit that's asked for. | That it's the right edit, and when "Keep swapping" stops. Menus and counts are tried against changes in another browser tab, and drops round the edges of every pane and the shelf. |
| Undo never erases an edit from another browser tab | The comparison that decides whether Undo is kept notices any difference between two projects, apart from which layout is open. | That the page makes that comparison, and what Undo and Redo do. They're compared with a model, with saves that are heard and missed. |
| A click outside a form, a refused save or a reload never silently loses typing, unless the form closes because what it's about has changed | | All of it, apart from two browser tabs that save within a few milliseconds. One of those edits can be lost, with no warning. |
| An edit that shows as made is saved, or the page says that it isn't | The comparison that decides whether unsaved edits may replace what's stored notices any difference, apart from which layout is open. | All the rest, apart from two saves within a few milliseconds. It's compared with a model, as the storage fills and is freed beside another browser tab. |
| A layout is well formed | No block is in it twice, or on a tab or in a pane that has gone. The panes fill the desktop without overlapping. | |
| A project is consistent | After every edit, its layouts, calls and requirements name only known blocks, each call has a step and an id of its own, each group has two or more blocks, no block is in two groups, and its current layout exists. | That it reads back as it was saved, and that an older file opens. |
| Scoring doesn't crash | Any layout of any project can be scored, unless a total overflows 64 bits. | That there's room for 1,000 tall blocks and 10,000 steps, at the largest weights and 9,999 times a day. |

These are checked at run time:

- A project that's read, from a file or from the browser, is refused unless it's consistent and its layouts are well formed.
- A layout or a call that the page hands to a project is checked each time for unknown blocks. So is a layout that it hands to the scoring, and a requirement, which is checked for clashes too. A failure is a panic, and that edit isn't saved.

A slow model in rules/model.tests works out all three counts and the effort by itself, dividers and titles included. Scores are compared with it on every frame and desktop size, with generated tabs, blocks, calls and weights, and with figures worked out by hand too. A slow adviser in rules/adviser.tests uses that model to judge requirements and to choose the four suggestions, the held-back swap and what "Swap all" makes. The search and "Swap all" are compared with it on generated layouts, requirements and pins.

In the built site, trying every swap takes about 1 s for 50 blocks and 15 calls, 3 s for 100 and 30, and 18 s for 200 and 50. Ten requirements add about a sixth. With every block pinned, required in sight and in a group, it takes up to three and a half times as long. If a file is so large that its totals overflow, the page says that something went wrong and shows no effort.

The page tests read back the page's figures, check that blocks and tabs are drawn where the replay counts them to be, and try interrupted drags, half-filled forms and two browser tabs at once.

## The code

In site/src, rules/ has the types, plain functions and claims, state/ has the vars, and views/ has the markup and its styles.

The page uses Stet's look, icons, dialogs, toasts, tabs, menus, tooltips, shortcuts, file button, the combobox's MultiSelect, extra/sortable, extra/data_table, extra/undo and the divider of extra/panes. These parts were left:

- `Panes` itself sizes panes in the browser's pixels. Here they have to be just where the replay takes them to be, on a desktop that's drawn to scale.
- extra/sortable's choice of list isn't used for a drag, since it takes the nearest, wherever the pointer is. It still tells a screen reader of that one.
- extra/zoomable pans by dragging, which is how blocks are moved, and the desktop already fits its space.
- The rest of widgets/combobox isn't needed, since each single choice is from a list that a plain select can hold.
- The exported report has a plain table, since it's a file with no script.
