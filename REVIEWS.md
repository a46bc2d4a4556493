# Reviews

## 2027-01-09, at edb0624

Two bugs, both in the page's controls. No wrong row, verdict, calling or call sheet was found.

### Bugs

**1. At some window sizes, the page shakes during a drag, and a call that's dropped on the tray often isn't removed.**

- Input: on a fresh page in a window of 1024 × 768, drag the bob in lead 1 to the middle of the tray, where that was before the drag. Hold it still, and let go.
- Right: the page holds still, and the bob is removed. README.md says "Drag one back to the tray to remove it".
- Seen: while the call is held there, the tray and the timeline jump 44 pixels up and down on every frame. The bob stayed after 12 of 20 drops by mouse and 8 of 12 by finger, with no message. The same happens at 1024 × 700, and at 683 × 768, which is half of a laptop's screen. At 1400 × 768, all 20 drops worked.
- At 1024 × 768, a single from the tray that's held just under the heading of lead 2 also gains and loses its target on every frame.

**2. Pressing an ending straight after typing a title doesn't take it, though the page then says "Approved".**

- Input: on a fresh page, type `Mine` as the title. Without pressing Enter, press the first ending with the mouse.
- Right: the title is saved and the ending is taken, which gives `W B sB sH`. README.md says that a title is saved however you leave it, and "press to take it".
- Seen: the title is saved, but the piece is still the false `W B sB sT /6`. The verdict reads "Approved", with its small "Preview" badge, until the pointer leaves the ending, and then goes back to "Not approved". It happened every time, with presses of 0 to 200 ms.

### For the owner to decide

Each of these was seen, and can lose someone's work.

- **A link hides the warning about a damaged save.** One unreadable piece hides all the others, as README.md's Limits say. But if the page is then opened by a link, the old text goes to `pieces.unread` at once, and no warning shows. The damage was made by hand.
- **A deleted piece is gone for good after a reload.** Deleting doesn't ask first, and its message, "Undo will bring it back", doesn't say for how long.
- **A calling that's typed but not entered is dropped by a reload,** as README.md says. A title is kept.
- **Two tabs that save in the same millisecond lose an edit,** as Limits says. It did in 8 of 8 scripted tries.

### What was tried, and held

All of it was on the released site, in Chromium.

- 300 random patterns and callings on 4 to 12 bells, against a model written for this review: the rows drawn, the marked repeats, the verdict, the calling, every cell of the sheet, and typing the calling back.
- Endings in nine methods on 7 to 12 bells, and for long callings cut short by up to 24 leads. One was always offered. Adding bells and taking them away gave back the piece.
- Printing to PDF from the Check and Pattern panels, with the guide or a menu open, in dark mode, and over twelve pages.
- Drags at widths from 320 to 1400, Escape during a drag, and a drag with a calling half typed. A loop's blows and gaps, and shortening the piece under a loop.
- Links without their padding or with escapes, Back and Forward after a link, odd characters in a title, sixty saved pieces, full storage, and a tab that was frozen or left while another edited.
- Peals of Stedman Triples and Little Bob Maximus, where each step took half a second at most. On the largest piece, with 22,400 calls, an edit took 2 seconds and opening the sheet 11.
