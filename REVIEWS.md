# Reviews

In each review below, bugs 1 to 3 have been fixed, and bug 4 is open. The owner accepts the first review's.

## 2027-01-08, at a7c8f47

I tried the built site in Chromium, with real mouse and key events: double clicks, drags to 19 places, recordings, the forms for blocks, weights and requirements, odd numbers and names, exports, files that are cut short or edited, replacing a project and getting it back, two browser tabs, full storage, a killed browser, and 200 blocks with 50 calls and 27 layouts. Each case below begins from the sample.

### Bugs

1. **A double click on "Swap all" makes swaps that weren't listed.**
   - Input: open "Two long lists", at 8 min 24 s, where it says "4 swaps, saving 3 min 40 s a day". Double-click "Swap all". Gaps of 60 to 400 ms all do it.
   - Right: 4 min 45 s, and one Undo gives 8 min 24 s. The ticket says that it makes no swap that wasn't listed, and saves just what's shown. A double click on a single "Swap", on "Delete this call" or on "Try a copy" acts once.
   - Seen: 3 min 56 s, and "48.9 s less". It also made the next four swaps, beginning with Call notes ⇄ Change plan, which nobody had time to read. One Undo gives 4 min 45 s. "Today’s screen" likewise ends at 6 min 2 s, and not 7 min 5 s.
2. **Straight after typing a "times a day", "Swap all" makes a different list from the one that was shown.**
   - Input: on "Today’s screen", type 50 for "Moving house". Without pressing Enter, click "Swap all". Until the mouse goes down, the page says "4 swaps, saving 4 min 42 s a day", and lists Account ⇄ Security question, Contact history ⇄ Offers, Greeting script ⇄ Restart router and Name ⇄ Marketing consent.
   - Right: the 50 is saved, and no swap is made that she hadn't been shown, by the same two rules of the ticket.
   - Seen: the list changed during the click, and the new one was made, for "6 min 18 s less". Three of its four swaps hadn't been listed: Contact history ⇄ Book engineer, Greeting script ⇄ Wrap up and Address ⇄ Restart router. Nothing said so.
3. **A refused "times a day" is saved to a different call.**
   - Input: have one browser tab miss the saves in which a second deletes "Moving house" and records "Cancel service", at 10 a day. (I kept the storage events from the first.) In the first, type 77 for "Moving house" and press Enter, which is refused. Click on the page's title.
   - Right: "Cancel service" stays at 10, since the 77 was for a call that has gone.
   - Seen: the 77 stayed in the field, which was now that of "Cancel service", and the click saved it there. A refused count also stays in the field of another call after a different project is opened from a file.
4. **An edit can be lost without a word while another browser tab runs "Keep swapping".** This is rare, since it has to come within a few milliseconds of a swap.
   - Input: start "Keep swapping" in one window. In a second, submit 61 for "Pay a bill" about 398 ms after the first swap, just as the next is made.
   - Right: the 61 is kept, or it's refused with a notice and stays in its field, as README.md says under "Saving".
   - Seen: the 61 was saved, and then the project and the field went back to 46, with no notice in either window and no Undo. That happened in 4 of 50 tries that were timed from 390 to 401 ms.

### For the owner to decide

- **"Swap all" doesn't always make all of the list,** as the ticket asks. Take the first suggestion twice, and it makes two of the four. The page says why beforehand, and all four would raise the effort.
- **"Swap all" can save less than its first swap alone.** Take the first suggestion nine times. The four then save 4.4 s, and the first alone saves 18.5 s. Both figures are shown, but nothing points it out.
- **A block that's let go over the list of calls is deleted.** Drag Email onto "Pay a bill", well above the shelf, and it goes to the shelf and makes a call impossible. Undo brings it back.
- **The count of broken requirements is off the window on a narrower laptop.** At 1093 × 614, which is 1366 × 768 at 125%, it's under the desktop, 728 pixels down.
- **Editing a call that another browser tab has changed keeps both versions,** as README.md says. The day then counts "Pay a bill" twice, under one name, and only a passing notice says that there's a new call.

## 2027-01-08, second review, at a82704a

The code hasn't changed since the review above, so its bugs stand, and I looked elsewhere. In Chromium, at 1366 × 768 with real mouse and key events, I tried drops along the panes' edges, moves by the keys, dividers pushed past their limits, changes of panes, edits begun during "Keep swapping", Undo's keys in forms, Undo in a sorted comparison, a call of 40 steps, a frozen browser tab, Back, and full storage with two browser tabs. About 4,400 random clicks, drags and keys in two browser tabs gave no panic. At 857 points among them, the three counts matched a replay of my own, which took the panes' sizes from the page. Each case below begins from the sample.

### Bugs

1. **"Keep swapping" goes on after an edit has begun, so "Delete this tab" can delete another tab.**
   - Input: click "Keep swapping", and at once open the bottom right pane's menu, on Actions. Three seconds later, choose "Delete this tab".
   - Right: Actions is deleted. README.md says that the swapping lasts until "you begin an edit", and it does stop for a form, a drag or a recording.
   - Seen: the swaps went on under the open menu, and one put Billing in the place of Actions. The menu names no tab. Billing was deleted, which made a call impossible. Undo brings it back.
   - Typing a "times a day" doesn't stop it either. With 50 typed for "Moving house", it took the layout from 7 min 51 s to 4 min 48 s, by the old count, in the three seconds before I pressed Enter.
2. **After the storage has been full, a browser tab can stop saving for good, even once there's room.** This is rare, since it takes full storage and a second browser tab.
   - Input: pin Name, open a second browser tab, and fill the site's storage. (I used a key of my own.) In the first, record "Cancel service", and it says that it couldn't save. In the second, just open "Two long lists", and then close that tab. Free the storage, and dismiss the notice. In the first, click "Swap all" and then "Try a copy".
   - Right: the edits are saved, as they are if the second tab has done nothing. Or else one is refused with a notice, as README.md says of a tab that has missed a save.
   - Seen: both edits showed as made, with no new notice, and neither was saved. A reload did ask first, and then the call, the swaps and the copy were gone. "Save to a file" before that does keep the work.
3. **A block that's dropped at a pane's edge can land in another pane, or on a shut tab.**
   - Input: drag Email to the top right pane, level with Greeting script, and let go on that pane's scroll bar.
   - Right: Email is on the Notes tab, since the pointer is inside that pane. It is when it's let go 9 pixels to the left.
   - Seen: Email went to the top of Actions, in the bottom right pane. The same happens at 1920 × 1080.
   - Let go just outside the desktop's bottom left corner, at (345, 585), Email went to the top of Billing. That tab was shut, and the pointer hadn't been on its title.
4. **Dragging one divider can move another.**
   - Input: choose "Three columns". Drag the second divider 200 pixels to the left, which is past where it stops. The panes are 264, 160 and 376 wide. Drag the first divider 70 pixels to the left.
   - Right: 176, 248 and 376, for 12 min 16 s. That's what happens if the second divider is let go just where it stops, which leaves the very same picture.
   - Seen: 176, 160 and 464, for 12 min 7 s. The second divider followed the first, and the third pane grew.

### For the owner to decide

- **A drag that only crosses a tab's title opens that tab.** Drag Call notes straight down by its middle, into the Actions list. It passes over "Repairs", and lands there, for 14 min 9 s.
- **"Keep swapping" goes on behind "Compare and export",** which has no button to stop it. The best layout's effort there went from 6 min 58 s to 4 min 12 s as I watched, so an export can be of a layout that's half way through.
- **Trying other panes and going back leaves an empty tab.** Choose "Four panes" and then "Split on the right", and the left pane has a tab called "Untitled". Undo leaves none.
