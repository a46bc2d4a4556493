# Reviews

## 2027-01-09, second review, at 675362e

Two more bugs, both in the page's controls. No wrong row, verdict, calling or call sheet was found. The code hasn't changed since the first review, below, so its two bugs are still open.

### Bugs

**1. In a narrow, tall window, pressing an ending takes the one above it, or none.**

- Input: on a fresh page in a window of 683 × 1200, without scrolling, move the mouse to the middle of the second ending and press.
- Right: that ending is taken, which gives `W B sB W sF`, with 108 changes. README.md says "Point at an ending to see it, and press to take it".
- Seen: the list jumped 44 pixels down as the pointer arrived, and the first ending was taken, `W B sB sH`, in 20 of 20 tries. Pressing the third took the second, also in 20 of 20.
- With the pointer on the first ending, the list jumps up and down on every frame, and 14 of 20 presses did nothing. That shaking was seen at widths of 660 to 700, and heights of 900 to 1200. At 683 × 768, 960 × 1000 and 1400 × 900, every press took the right ending.
- It looks like the first review's bug 1, but there's no drag in it, so try both after a fix.

**2. Straight after a length is typed, a dragged call lands in the wrong lead, and a press on a + is lost.**

- Input: on a fresh page at 1400 × 900, type `12` over the number of leads. Without pressing Enter, drag the single in lead 5 to the + under lead 6, and let go.
- Right: there are 12 leads, and the single is in lead 6. README.md says that the field takes effect "when the focus leaves".
- Seen: the timeline scrolled to its end as the button went down, and the single landed in lead 11, giving `W B sB sH:2 /12`. With `30` typed, it landed in lead 29. Each happened in 3 of 3 tries.
- Pressing the + under lead 2, in place of the drag, sets the length but places no bob, with no message.

### For the owner to decide

- **Ctrl+Z in the Leads field looks like Undo, but doesn't bring the calls back.** Open "Every row of Cambridge Minor", type `3` as the leads, press Enter and then Ctrl+Z. The field says 30 again. Click elsewhere, and the piece has 30 leads, but only one of its nine bobs. Two presses of the Undo button restore it, until a reload.
- **Ctrl+Z does nothing in the Calling field once the page has rewritten the text,** as after entering `H H H`. The guide says that Undo puts the calls back, and gives that key for it. The button works.
- **Undoing an ending by Ctrl+Z seems not to work** if the mouse hasn't moved. The ending comes back under the pointer, so the verdict still says "Approved", with its "Preview" badge.

### What was tried, and held

All of it was on the released site, in Chromium, with mouse, touch and key events sent through the browser.

- About 2,500 random presses, drags, keys, pattern edits and changes of piece, with playback and loops going on and off. At about 1,000 points, the rows and the verdict matched a separate model of the saved piece, and the sheet, when open, matched the field. Nothing panicked. The browser's swipe to go Back was turned off for this.
- The beat, as it's handed to Web Audio: in pieces of a peal's length on 7, 8 and 12 bells, with the sheet open, while scrolling, and in a hidden tab. No gap was more than 25 ms out.
- Keys alone: walking a call 40 leads on and 30 back, tabbing through 40 leads, the Bells list, the menu, and shortcuts after the focused button has gone or been disabled.
- Drags with a second finger, the right button or the wheel, during playback, and while another tab opens a different piece. Taps and clicks that wobble.
- Opening and deleting among three saved pieces, with Undo and Redo through it. Pasting a calling. The loop's slider after the piece is shortened under it.
- Endings after 30 quick edits, in Stedman Cinques and Cambridge Maximus. They came within a fraction of a second.
- The menu on a phone, either way up, a window 560 pixels high, forced colors, and a script that's slow to load.

## 2027-01-09, at edb0624

Two bugs, both in the page's controls. No wrong row, verdict, calling or call sheet was found.

### Bugs

**1. At some window sizes, the page shakes during a drag, and a call that's dropped on the tray often isn't removed.**

- Input: on a fresh page in a window of 1024 × 768, drag the bob in lead 1 to the middle of the tray, where that was before the drag. Hold it still, and let go.
- Right: the page holds still, and the bob is removed. README.md says "Drag one back to the tray to remove it".
- Seen: while the call is held there, the tray and the timeline jump 44 pixels up and down on every frame. The bob stayed after 12 of 20 drops by mouse and 8 of 12 by finger, with no message. The same happens at 1024 × 700, and at 683 × 768, which is half of a laptop's screen. At 1400 × 768, all 20 drops worked.
- At 1024 × 768, a single from the tray that's held just under the heading of lead 2 also gains and loses its target on every frame.

**2. Pressing an ending straight after typing a title doesn't take it, though the page then says "Approved".**

- Input: on a fresh page, type `Mine` as the title. Without pressing Enter, press the first ending with the mouse.
- Right: the title is saved and the ending is taken, which gives `W B sB sH`. README.md says that a title is saved however you leave it, and "press to take it".
- Seen: the title is saved, but the piece is still the false `W B sB sT /6`. The verdict reads "Approved", with its small "Preview" badge, until the pointer leaves the ending, and then goes back to "Not approved". It happened every time, with presses of 0 to 200 ms.

### For the owner to decide

Each of these was seen, and can lose someone's work.

- **A link hides the warning about a damaged save.** One unreadable piece hides all the others, as README.md's Limits say. But if the page is then opened by a link, the old text goes to `pieces.unread` at once, and no warning shows. The damage was made by hand.
- **A deleted piece is gone for good after a reload.** Deleting doesn't ask first, and its message, "Undo will bring it back", doesn't say for how long.
- **A calling that's typed but not entered is dropped by a reload,** as README.md says. A title is kept.
- **Two tabs that save in the same millisecond lose an edit,** as Limits says. It did in 8 of 8 scripted tries.

### What was tried, and held

All of it was on the released site, in Chromium.

- 300 random patterns and callings on 4 to 12 bells, against a model written for this review: the rows drawn, the marked repeats, the verdict, the calling, every cell of the sheet, and typing the calling back.
- Endings in nine methods on 7 to 12 bells, and for long callings cut short by up to 24 leads. One was always offered. Adding bells and taking them away gave back the piece.
- Printing to PDF from the Check and Pattern panels, with the guide or a menu open, in dark mode, and over twelve pages.
- Drags at widths from 320 to 1400, Escape during a drag, and a drag with a calling half typed. A loop's blows and gaps, and shortening the piece under a loop.
- Links without their padding or with escapes, Back and Forward after a link, odd characters in a title, sixty saved pieces, full storage, and a tab that was frozen or left while another edited.
- Peals of Stedman Triples and Little Bob Maximus, where each step took half a second at most. On the largest piece, with 22,400 calls, an edit took 2 seconds and opening the sheet 11.
