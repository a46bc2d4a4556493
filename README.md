# Bell Ringing Call Editor

A timeline for change ringing. Move one of the conductor's calls, and every row after it reshuffles as you drag, showing which rows repeat and whether the bells come home. It runs in the browser with no server. It's written in Stet, whose pages are experimental, and has been tried only in Chromium.

    stet run --watch    # serves it at http://127.0.0.1:8080
    stet test           # runs the tests, some of which need Chromium
    stet prove          # proves the claims
    stet release        # writes the site to site/dist

## Using it

The page opens on a piece that's one move from being right. Drag its last single one lead later.

- **Calls.** Drag a bob or a single onto a lead, or press the + under it. Drag one back to the tray to remove it. The arrow keys move the call that has the focus.
- **Pattern.** Press between two places to swap them, or type the pairs, such as `1-2 3-4`. Place notation works too. Edit the lead "with a bob" or "with a single" to say what that call does, and it's then allowed wherever it differs from the plain lead.
- **Check** lists the repeated rows and suggests short endings. Point at an ending to see it, and press to take it.
- **Play** rings the piece and traces the bell that you pick. **Loop** repeats any range of rows, and can leave your bell silent.
- **Call sheet** prints the calls.
- **Pieces** has fourteen methods, some examples and your own work, which is saved in the browser. The link button copies a piece to send to someone.

## The rules

1. Every row has each bell exactly once.
2. No bell moves more than one place between rows.
3. A piece is approved only if it returns to its opening order with no other row repeated.

Where the brief is silent, the page does this:

- A piece opens in rounds, and has 4 to 12 bells, up to 64 changes in a lead, and up to 600 leads.
- If rounds comes up during the last lead, the piece ends there, and any later call is faded and isn't printed. In an earlier lead, it's a repeat.
- A piece needs at least two changes to come home.
- A call that's moved onto another trades places with it. One from the tray replaces it.
- An ending keeps the leads before the first repeat. If it finds no way home from there, it gives up as many as twelve more. The search is limited, and makes at most two calls in a lead, so it can miss an ending or the shortest one.
- A call is said two rows before the first row that it alters.
- On an odd number of bells, one more is heard at the end of every row. It isn't part of the rows.
- All of a browser's tabs show the same piece. An edit in one clears Undo in the others.

## What's proved

These hold for every pattern and every calling. The claims are in site/src/rules/.

- The three rules above. A piece that does come home with no other repeat is always approved, too (row.stet, ringing.stet).
- Each row comes from the one before by just the swaps of its change, and the rows go on into the last lead, where only rounds can cut them short. Working out which change the calls ask for is only tested (ringing.stet).
- Every repeat that's found is real, and none is missed (truth.stet).
- A piece has calls only where its method allows them, and moving one alters no spots but the two involved. Working out where a method allows them is only tested (piece.stet).
- A suggested ending has the piece's own method, and leaves alone the calls in the leads that it keeps. It's also approved, because each one is rung and checked before it's offered. That the search finds endings, and short ones, is only tested (endings.stet).
- The row that follows another in a practice loop is within the loop, and skips none of it (loops.stet).
- Opening a piece keeps every other one on the shelf, except an unedited one from the library. Saving the shelf is only tested (shelf.stet).

## What's only tested

All the rest, including everything that the page draws, plays, saves and prints. The rules' tests compare with well-known lead ends, plain courses and extents, and compare the shortest ending with a brute-force search in two methods. The page tests drag by mouse and finger, interrupt drags, read back the rows, lines and call sheet, and check the order, pitch and timing of the blows. Nothing tests what the bells sound like.

## The code

site/src/rules/ has plain functions and their claims, state/ has the vars, and views/ draws them. The page tests are in site/src/.

It uses Stet's look, icons, tabs, menus, dialog, toasts, tooltips, shortcuts, range slider, data table and undo, and the drag tracking from extra/sortable. It leaves these:

- extra/sortable's lists, since a call goes to a fixed point and doesn't push its neighbors along.
- extra/zoomable, since the timeline draws only the leads near the window, and a drag on it has to move a call.
- extra/panes, since the side panel goes under the timeline on a narrow screen.
- The combobox, since fourteen methods fit in a menu.
- The data table for the pattern editor, whose lines join into one picture and can't be sorted or spaced apart.
