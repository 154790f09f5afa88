# Call Agent Screen Arranger

Call center agents repeat the same few tasks hundreds of times a day, on small virtual desktops. Each time, they lose seconds in changing tabs, scrolling and moving the pointer.

This web page is for their supervisor. She draws the agents' screen, and records typical calls by clicking through it. After each edit, the page replays those calls, shows how much time the screen costs an agent in a day, and suggests what to swap. She compares her ideas and exports the best.

- A **block** is one thing on the screen, such as a customer field, a box of notes or an action button.
- A **layout** is one arrangement of the screen. It divides the desktop into panes, each pane has tabs, and each tab has a column of blocks.
- A **call** is the blocks that an agent uses, in order, and how many times a day it comes.
- **Effort** is the time that a day's calls take in tab changes, scrolling and pointer travel.
- A **project** is all of her blocks, calls and layouts. It's saved in her browser, since there's no server.

## Try it

The page is written in Stet, whose pages are experimental, and it has only been tried in Chromium. Run `stet run --watch` in this folder, which needs Node 22.15 or later, and open http://127.0.0.1:8080.

1. **Look at the sample.** A first visit opens a help desk, on the layout "Today’s screen". On the right, its effort is **11 min 47 s**, with 195 tab changes, 210 rows scrolled and 287,118 px of travel.
2. **Record a call.** Click "Record a call", and then Name, Security question (scroll down for it), the Billing tab, Balance and Wrap up. Name it "Check a balance", enter 20 a day, and click "Save call". The effort rises to **13 min 17 s**.
3. **Keep the original.** Click "Try a copy". You're now editing a layout called "Idea".
4. **Say what must stay.** Beside "Requirements", click "Add", choose the block Greeting script, and click "Done". No swap will now put it out of sight.
5. **Take a suggestion.** The first is Account ⇄ Security question, which saves 2 min 53 s a day. Click its "Swap", and the effort is **10 min 24 s**.
6. **Let the page go on.** Click "Keep swapping", and wait until it stops, at **3 min 54 s**.
7. **Compare.** Click "Compare and export". "Idea" is the best, ahead of "Two long lists" at 9 min 30 s and "Today’s screen" at 13 min 17 s.
8. **Export.** "Export the best" downloads the report Idea.html. For a spreadsheet, open Idea's "Export" menu and choose "Breakdown, as a spreadsheet". The last row of Idea.csv is `Whole day,125,28,0,133277,233.52,In all`.

The Project menu starts an empty project, loads the sample again, or saves yours to a file.

## What's proved, in short

The calculations are proved, which means that Stet has checked them for every input:

- Calls follow their blocks, and a call is impossible just when the layout lacks one of them.
- Tab changes and rows scrolled are counted exactly, and the effort adds up the counts at their weights.
- A suggested swap lowers the effort by just what it says. It breaks no requirement that's met, and takes no pinned block off its tab.
- The best layout has the least effort of those that take every call and meet every requirement.
- Placing, deleting or swapping blocks leaves the other blocks on their tabs.

The rest of the page is only tested. That covers all that it draws, saves and exports, which edit a click, a key or a drag asks for, Undo, and several browser tabs at once. [The detail](#how-the-rules-are-checked) follows the rules.

## Known limits

- With three columns, once the second divider has been dragged past its stop, dragging the first can move both.
- Two browser tabs that save within a few milliseconds can lose an edit, with no warning.
- After the page is updated, reload every browser tab that has it open. One that still runs a page from before requirements and pins drops them all when it saves, and doesn't say so.
- If a file is so large that its totals overflow, the page says that something went wrong and shows no effort.
- Trying every swap takes about 1 s for 50 blocks and 15 calls, 3 s for 100 and 30, and 18 s for 200 and 50. Ten requirements add about a sixth. With every block pinned, required in sight and in a group, it takes up to three and a half times as long.

## The rules

### Arranging

All layouts share the blocks, calls, requirements, weights and the desktop's size. Deleting a block takes it out of just the open layout, and it waits on the shelf, "Not in this layout". Edits can be undone until a reload, after which a deleted layout or call is gone.

Drag the lines between panes to resize them, and use a pane's menu for its tabs. If you split a column or join its panes, tabs keep to their side.

A dragged block lands by where the pointer is when you let go, and the pane or shelf under it is outlined.

- On a tab's title, it goes to the top of that tab. A tab opens as a block passes over its title.
- Anywhere else in a pane, including its scroll bar and its strip of tabs, it goes to the nearest position on the open tab.
- On the shelf or its heading, it's deleted.
- Anywhere else, or in a pane that has no tab, nothing changes.

### What's counted

A call follows its blocks wherever they move. Choose one to see its route, or to watch it replayed. If the layout lacks one of its blocks, the call is **impossible**, and is left out of that layout's totals with a warning.

- A call begins with each pane at the top of its first tab, and the pointer in the middle of the desktop. Getting back there between calls is free, so the counts are too low for a desktop that doesn't reset itself.
- A step takes a **tab change** if its block isn't on the tab that its pane has open.
- **Scrolling** is the fewest 40-pixel rows that show the whole block, or its top if it's taller than the pane. A tab stays where it was scrolled to.
- **Pointer travel** is a straight line to the middle of what shows of the block, by way of its tab if that's shut.
- **Effort** turns those three into time, and multiplies each call by how common it is. The weights begin at 1.2 s a tab change, 0.2 s a row and 1.5 s for 1,000 pixels. They're guesses that you can change, and they can decide which layout is best.

### Requirements and pins

These change no count or effort, and never refuse an edit of your own. They decide which swaps are offered, and requirements also decide which layout can be the best.

- **In sight** names a block. It's met if a call's first step would reach that block with no tab change and no scrolling, so one that's taller than its pane is in sight at the top. The form doesn't offer a block that's already required in sight.
- **Together** names a group of two or more blocks. It's met if they're on one tab, in any order, with no other block between them. A block is in one group at most.
- A layout that lacks one of a requirement's blocks breaks it, and such a block can't be discarded.

The page lists each requirement as met or broken, with the reason, and marks its blocks. Under the effort, it says how many the open layout breaks, if any.

A **pin** belongs to one layout, and keeps swaps from taking its block to another tab. The block may move within its tab, and the tab may be swapped. A block's own button pins it, and a pane's menu pins all on the open tab. A pin follows its block when you move it or copy the layout, and ends when the block leaves the layout.

### Suggestions

A swap is suggested only if replaying all the calls shows a lower effort. So while a call is impossible on the open layout, no swap is offered or made, and the page names the missing blocks.

- Two blocks or two tabs can be swapped, whatever the tabs' titles are. A group that's together can be swapped as one, with a block outside it or another such group. Each takes the other's place and keeps its own order. In a tie, a swap of two tabs or two blocks comes first.
- A swap is **held back** if it would take a pinned block off its tab, or break a requirement that's now met. One that's already broken holds nothing back, and earns no swap that doesn't lower the effort.
- The suggestions are the best swaps that aren't held back, and no block is in two of them, alone or in its group. If one that's held back would save more than any of them, the best such is shown, with all that's in its way.

### Keep swapping

"Keep swapping" takes the best suggestion until none is left, as one step for Undo. The result isn't always the best layout possible. It stops sooner if the project changes in any other way, or if you begin an edit, open a menu or the help, type a "times a day" or leave "Arrange".

### Swap all

"Swap all" is under the list whenever that has two or more suggestions, unless "Keep swapping" is running. It makes the listed swaps from the top down, as one edit, and no others. Beside it are how many it makes and what they save together. That can be more or less than the sum of their savings, and even less than the first one's.

It makes only the list that was showing when the press began. If that changes during the press, as it does when the click saves a typed "times a day", no swap is made. A double click acts once, as do two clicks or taps within half a second.

Swaps that are fine by themselves can together break a requirement that's now met, or fail to lower the effort. In just those cases, it goes down the list and skips each swap that, after those it has kept, would break such a requirement or save nothing more. The first is always made. Before you click, the page names each that's left out, and says why.

### Comparing and exporting

The best layout has the least effort of those that take every call and meet every requirement. If there's none, the page says why. Any layout exports as a CSV breakdown, or as a report with its picture, measurements, effort and requirements.

### Saving

An edit that shows as made is saved, or the page says that it isn't. It's saved at once, where it outlasts a crash of the browser. If a saved project can't be read, the page shows the sample, and the Project menu can save the unreadable one to a file.

Typing is never silently lost, unless its form closes because what it's about has changed. A click outside a form does nothing, and Cancel or Escape closes it. The browser asks before you leave a recording, an open form, a typed "times a day" or an edit that isn't saved.

If the browser has no room for an edit, or refuses it, the edit stays on the page **unsaved**, and a warning that can't be dismissed points to "Save to a file". Once there's room, the next edit saves them all. Until then the page doesn't follow other browser tabs, and opening a layout in one does no harm. But if another browser tab edits the project, yours can't save unless that edit is undone. It keeps its own work, overwrites nothing, and says why in the warning. The two aren't merged. To keep yours, save it to a file, reload, and open the file, which replaces the other's.

### Several browser tabs

Browser tabs share one project and one open layout. Undo in one never erases an edit from another, so any change in one clears Undo and Redo in the rest, unless it only opens a layout.

One that has missed a save, as a frozen tab can, and has no unsaved edits, refuses its next edit, Undo or Redo, says so and catches up. A recording or a form keeps all that was entered, and saving it again puts it on top of the newer project. A "times a day" stays in its field, outlined, until you go back to it and press Enter or leave it.

A menu, a drop or a typed count changes only what it was aimed at. This is what happens if the project changes while you're in the middle of something:

- A typed "times a day" is kept only while its call is there, with the same name and steps. Otherwise it's dropped, and the page says so. Opening another project always drops it, even if that has the same call.
- A recording or a requirement's form leaves out blocks that have been discarded, or replaced along with the project, and says so.
- If a call changes while you're editing it, yours is saved as a new call.
- A requirement's form closes only if that requirement is changed or removed. If what it asks for now clashes with another requirement, it names that one, and can't be saved until the clash is gone.
- Any other form closes if its block, the layout's name, tabs or panes, or the weights change, or if another layout is opened.
- A menu closes if the open layout's tabs or panes change, or if a layout is opened, added, renamed or deleted, even by Undo's keys. Opening a pane's menu stops a replay, which would change tabs under it.

## How the rules are checked

`stet prove` checks the proofs, and `stet prove --list-claims` lists them. They're about the calculations and edits in site/src/rules, and say nothing of a project so large that a total overflows or memory runs out. They take a few short definitions on trust, such as whether a layout has a block, and those about the search for swaps also rely on Stet's experimental model of a page.

Whatever this table doesn't call proved is only tested. Its last column names the gaps that are closest to each proof.

| Subject | Proved | Only tested |
|-|-|-|
| Calls | Each step is replayed in the pane, on the tab and at the row where the layout now has its block. A call is impossible just when the layout lacks one of its blocks, and the count of such calls is exact. A recording gets a new id, or that of the very call that it began from. | That a recording has the blocks that were clicked, and the names of those that one call is missing. |
| The three counts | A step counts a tab change just when its tab differs from the last one used in its pane, or else from that pane's leftmost. It scrolls the fewest rows from where its tab was left. Its travel is by straight lines, each to the nearest pixel, and ends inside the block's pane. | Just where the dividers fall, and how wide a tab's title is. |
| Effort | A call's counts are the sum of its steps'. The day's counts and effort are the sum of each possible call's, times how common it is, and the effort has all three counts at their weights. Any layout of any project can be scored, unless a total overflows 64 bits. | How the effort is split and rounded, the number of calls in a day, and that there's room for 1,000 tall blocks and 10,000 steps, at the largest weights and 9,999 times a day. |
| Requirements | A block is in sight just when it's on its pane's first tab, and fits in the pane from there or is at its top. A group is together just when the layout has all its blocks on one tab, with no other between them. The list that the page and the report draw has every requirement, with that verdict. | The reason that's given, the marks on blocks, the number under the effort, and that requirements and pins change no count. |
| Pins | Placing a block or making a swap changes no pin. Only a block that's in the layout has one, and pinning moves nothing. | That a copy has the same pins, and that a block which is put back has none. |
| Suggestions | A swap is offered only if every call is possible, before it and after. It lowers the effort by just the saving that it states, breaks no met requirement, and takes no pinned block off its tab. Only a group that's together is swapped as one. The offers go from the largest saving down, and no block is in two of them. Only a swap that's held back can save more than the first. A search comes back empty only if a call is impossible, or each swap is held back or doesn't help. The list of missing blocks has just those that a call needs and the layout lacks, once each. | Which ones follow the first, who wins a tie, that none is left over from before an edit, and that the page makes only offered swaps. |
| The swap that's held back | If every call is possible, a search gives one just when some swap would save more than any that's offered. It's the swap that saves most, its saving is as stated, and it lists just the requirements and pins in its way. | What the page says of it. |
| "Swap all" | Given a list, it makes only swaps from that list, and loses no block. If it makes any, the effort falls by just the saving that it works out. It breaks no met requirement, and takes no pinned block off its tab. It makes the whole list, in order, unless that would do such harm or fail to lower the effort. Then it names each swap that it leaves out, and still makes the first if that's fine alone. | That it's given the list you saw, which of the others are left out and why, and the order of those that remain. |
| The best layout | It has every block that a call needs and meets every requirement, and no other such layout takes less effort. There's a best just when there are calls and such a layout. Each layout's list of broken requirements is exact. | That the first of a tie wins, the reason that's given when there's no best, and that the best is the one that's exported. |
| Edits | Rearranging a layout changes no call, and no other layout. A placed block lands on the chosen tab, in the chosen position. Swapped blocks or tabs trade places. Placing, deleting or such a swap leaves the other blocks on their tabs and in order. In a group's swap, each side goes to the other's tab, and no other block changes tabs. Moving a tab or changing the set of panes loses no block, and splitting or joining a column moves no tab to the other side. Saving a block moves no other, and saving or deleting a call or a requirement changes nothing else. | The order of the blocks after a group's swap, that a pane is where its name says, and that a drag, a menu, a form or a typed count asks for the right edit. |
| A sound project | No block is in a layout twice, or on a tab or in a pane that has gone, and the panes fill the desktop without overlapping. After every edit, layouts, calls and requirements name only known blocks, each call has a step and an id of its own, each group has two or more blocks, no block is in two groups, and the open layout exists. | That it reads back as it was saved, and that an older file opens. |
| Undo and unsaved edits | The comparison that decides whether Undo is kept, and whether unsaved edits may replace what's stored, notices any difference between two projects, apart from which layout is open. | That the page makes that comparison, and all else under "Saving" and "Several browser tabs". |

Two things are checked as the page runs. A project that's read, from a file or from the browser, is refused unless it's sound. And a layout, a call or a requirement that the page hands to a project, or a layout that it hands to the scoring, is checked for unknown blocks, and a requirement for clashes too. A failure there is a panic, and that edit isn't saved.

`stet test` runs the tests, and needs Chromium.

- A slow model in rules/model.tests works out the counts and the effort by itself, dividers and titles included. Scores are compared with it on every set of panes and desktop size, with generated tabs, blocks, calls and weights, and with figures worked out by hand too.
- A slow adviser in rules/adviser.tests uses that model to judge requirements, and to choose the four suggestions, the held-back swap and what "Swap all" makes, on generated layouts, requirements and pins.
- Undo and saving are each compared with a model, beside another browser tab whose saves are heard or missed, and as the storage fills and is freed.
- The other page tests read back the figures, including those in "Try it", and check that blocks and tabs are drawn where they're counted to be. They try drops round the edges of every pane and the shelf, interrupted drags, half-filled forms, and menus and typed counts against changes in another browser tab.

## The code

In site/src, rules/ has the types, plain functions and claims, state/ has the vars, and views/ has the markup and its styles. Tests are beside what they test, and pages.tests has the helpers that page tests share. These files in state/ are the ones to read first:

- workspace.stet has the project as it's shown, and its score.
- edits.stet makes every change to it, and has Undo.
- saving.stet stores it in the browser.
- moving.stet lands a block that's moved. It relies on an order of events that extra/sortable doesn't promise, so run moving.tests after updating Stet.
- keep_swapping.stet lists all that stops "Keep swapping", which a new kind of edit may have to join.

The page uses Stet's look, icons, dialogs, toasts, tabs, menus, tooltips, shortcuts, file button, the combobox's MultiSelect, extra/sortable, extra/data_table, extra/undo and the divider of extra/panes. These parts were left:

- `Panes` itself sizes panes in the browser's pixels. Here they have to be just where the replay takes them to be, on a desktop that's drawn to scale.
- extra/sortable's choice of list isn't used for a drag, since it takes the nearest, wherever the pointer is. It still tells a screen reader of that one.
- extra/zoomable pans by dragging, which is how blocks are moved, and the desktop already fits its space.
- The rest of widgets/combobox isn't needed, since each single choice is from a list that a plain select can hold.
- The exported report has a plain table, since it's a file with no script.
