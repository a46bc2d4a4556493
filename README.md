# Bell Ringing Call Editor

A timeline for change ringing. Move one of the conductor's calls, and every row after it reshuffles as you drag, showing which rows repeat and whether the bells come home. It runs in the browser with no server. It's written in Stet, whose pages are experimental, and has been tried only in Chromium.

    stet run --watch    # serves it at http://127.0.0.1:8080
    stet test           # runs the tests, some of which need Chromium
    stet prove          # proves the claims
    stet release        # writes the site to site/dist

## Using it

The page opens on a piece that's one move from being right. Drag its last single one lead later.

- **Calls.** Drag a bob or a single onto a lead, or press the + under it. Drag one back to the tray to remove it. The arrow keys move the call that has the focus.
- **Calling.** Type the calls by position, such as `3(W 3H)`, and read any piece that way. See below.
- **Pattern.** Press between two places to swap them, or type the pairs, such as `1-2 3-4`. Place notation works too. Edit the lead "with a bob" or "with a single" to say what that call does, and it's then allowed wherever it differs from the plain lead.
- **Check** lists the repeated rows and suggests short endings. Move the pointer on an ending to see it, and press to take it.
- **Undo** and **Redo** give back the whole piece, by their buttons or by Ctrl+Z and Ctrl+Shift+Z, even in a field.
- **Play** rings the piece and traces the bell that you pick. **Loop** repeats any range of rows, and can leave your bell silent.
- **Call sheet** prints the calls.
- **Pieces** has fourteen methods, some examples and your own work, which is saved in the browser. The link button copies a piece to send to someone.

## Callings by position

A call's position is the traced bell's place in the row that ends the call's point, even if the bells stop sooner. Each rung call shows it, on the timeline and in suggested endings.

| Name | Place |
|-|-|
| `H` | the last |
| `W` | the last but one, on six bells or more |
| `M` | the last but two, on seven or more |
| `I`, `B` | 2nd and 3rd, for a bob |
| `B`, `T` | 2nd and 3rd, for a single |
| `F`, `V` | 4th and 5th |

A single has `s` in front, as in `sH` or `s7`. Any name that fits is read, and so is the place's number. The page writes the first name that fits, or else the number. **Some methods name their positions differently, so numbers are the safe way** to copy a calling from a book.

**Typing**

- Spaces or commas separate calls, and capitals don't matter. Brackets need one between them and their neighbors too, and a line break counts as a space.
- Each call goes to the first point after the previous call that allows it and where it would have that position. `H:2` takes the second such point.
- A number straight before a letter or a bracket repeats it, as in `3H`, `2sW` or `2(W 3H)`. So `3(7)` is three bobs at 7ths, and `3H:2` is `H:2` three times. Brackets may nest, but can't be empty. Numbers start at 1.
- The piece ends with the first lead, from the last call's on, in which rounds comes up. If none does within 700 leads, it ends with the last call's lead, or lead 1 without calls. A final `/8` makes it 8 leads instead.
- Entering a calling replaces all the calls and the length, as one step for Undo. The title and pattern stay. A false calling is taken, and judged like any other.
- It's refused if it can't be read, names a position that these bells haven't got, has a call that doesn't come up within 700 leads, or has a length that's over 700 or leaves a call out. The text stays to be mended, until Escape, an edit, Undo, Redo, opening a piece or tracing another bell.
- It's also refused if the bells would come home in the last call's lead but before that call, which would leave it faded. In Stedman Doubles, `sF sH` comes round at row 38, so a third call at row 42 is refused. The message gives the length that rings on past rounds.

**Writing**

- The field has a word for each rung call, with `:2` or a length only where it's needed.
- The parts are found first. If the words are one part repeated, it's written as `3(W 3H)`, with the shortest such part.
- Within the part, a word that comes two or more times running is written once, with the count in front: `3H`, `2sW`, `2H:2`. Words have to match in full, so `H`, `sH` and `H:2` all differ. A run never reaches into the next part, so `3(W H W)` stays as it is.
- A run of bobs at a numbered place has brackets, as it does when it's typed: `3(7)`, `2(7:2)`. Without them, `37` would be read as a place. Singles need none: `3s7`.
- Three Homes and nothing else are `3H`, and are still three parts on the sheet. Nothing else is shortened, so a longer stretch that repeats inside a part stays written out.
- The field grows to fit, and scrolls once it has eight lines. During a drag it waits for the drop.
- The call sheet gives the calling, as the field writes it, and its bell. Its table has a line and a word for each call, and a heading before each part. Its type shrinks if that's needed for every column to fit. If the bells stop partway through a call's point, “Brings up” and the bell's place are for the last row that's rung, so the place can differ from the position.

## The rules

1. Every row has each bell exactly once.
2. No bell moves more than one place between rows.
3. A piece is approved only if it returns to its opening order with no other row repeated.
4. For any piece and any traced bell, typing the calling that the page wrote gives the same leads, rows and rung calls.
5. A calling is taken whole, with every call at the position typed, or the piece doesn't change at all.
6. The field and the call sheet always show the same calling. Text that's still being typed or mended isn't a calling yet.
7. Shortening changes only how a calling is written, and never a call, a row or the verdict.

Where the brief is silent, the page does this:

- A piece opens in rounds, and has 4 to 12 bells, up to 64 changes in a lead, and up to 700 leads.
- If rounds comes up during the last lead, the piece ends there, and any later call is faded and isn't printed. In an earlier lead, it's a repeat.
- A piece needs at least two changes to come home.
- A call that's moved onto another trades places with it. One from the tray replaces it.
- An ending keeps the leads before the first repeat. If it finds no way home from there, it gives up more, one at a time, to a limit of twelve. The search tries each call at every point, but only forty ways to make two calls in a lead, and never three. It also stops after a set amount of work, so it can miss an ending or the shortest one.
- A call is said two rows before the first row that it alters, or in the opening row if that's too soon. It brings up the row that ends its call point. If two are close together, playback shows the one that was said last.
- A placed call's line is drawn just above the first row that it alters, and an empty point's where the point begins. A drag can aim at either.
- When the pattern is edited, a call stays with the first of its steps that it still alters, and is dropped if there's none. A new lead is lined up with the old one at its end. If two call points run together, the later one's call stays.
- Presses that follow one another on the same change, in the same version of the lead, give just what typing their result would have given before the first. So a call that one press drops can come back with the next. Any other edit, Undo, Redo, opening a piece, an edit in another tab or a reload ends the run, but looking at another version or panel doesn't. Each press is one step for Undo, and says how many calls it drops, even if it brings back others.
- Bells are added one at a time, however many are asked for. In every change, plain or called, the new bell swaps with the place before it if that place had no swap, and otherwise stays put. No rule suits every method, so check the calls afterwards: on six bells, Plain Bob Minimus's bob becomes 16, where Plain Bob Minor has 14. Taking bells away keeps the swaps that still fit.
- Even rows are backstrokes, and have a gap after them. To keep the strokes alternating, a loop with an odd number of rows, three or more, leaves out its first whenever it comes round. A loop of one row rings it at each stroke in turn, starting with its own. If it's widened during the other stroke, it rings the row once more before it goes on.
- Playback that's outside a loop starts afresh from the loop's first row, at that row's own stroke. That's at once if a row outside is picked, and when the row ends if the loop is moved off it.
- On an odd number of bells, one more is heard at the end of every row. It isn't part of the rows.
- The calls stay in view as a long lead scrolls, unless it has more than four call points.
- Pointing at an ending or carrying a call doesn't shift the endings, the tray or the timeline's frame, at any width from 320 pixels. The verdict takes the same room whatever it says, the timeline always has its scrollbar, and playback doesn't scroll it during a drag. Holding a call near its edge does.
- After any edit, Undo or Redo, the page shows the piece itself and its own verdict. An ending's preview starts only when the pointer moves on it.
- A title is saved however you leave it. The other fields take effect on Enter or when the focus leaves, so what's half typed in one is dropped by a reload.
- If a press or a drag is what leaves a half-typed field, the field takes effect as the press ends or the call is lifted, and then the press or the drag acts where it was aimed. The timeline doesn't move meanwhile. If the field took away what was pressed or lifted, nothing more happens. A typed length scrolls to the last lead only on Enter or Tab.
- A press on an ending saves a half-typed title and takes the ending. If a half-typed length or calling changes the piece, that press takes no ending, since those listed were for the old piece.
- In a field with nothing half typed, Ctrl+Z and Ctrl+Shift+Z do what the Undo and Redo buttons do. Text is half typed while it differs from what's in force, even if it was refused, and the keys then affect only that text. If they take all of it back and Redo has nothing to do, Ctrl+Shift+Z types it again.
- All of a browser's tabs show the same piece. An edit in one clears Undo in the others.

## Limits

- **A damaged save isn't rescued.** If one saved piece can't be read, none is shown. The page warns of that until the next edit, which moves the old text to `pieces.unread` in the browser's storage, where the page can't get at it. Opening a link does that at once, so it sets a damaged save aside with no warning. No way is known for the page itself to write such a save.
- **A reload clears Undo.** Deleting doesn't ask first, so a deleted piece can't be brought back after a reload.
- **Two tabs that save in the same instant can lose an edit.** That takes saves within about 5 ms of each other.

## What's proved

These hold for every pattern and every calling. The claims are in site/src/rules/. They're about what the rules work out. That the page acts on each press, drag and key, and then draws, plays, saves and prints the right thing, is only tested. Nor do the proofs rule out a crash.

**Rows**

- Every row has each bell exactly once, and no bell moves more than one place between rows (row.stet, ringing.stet).
- A piece is approved just when it comes home, after two changes or more, with no other row repeated (ringing.stet).
- Each row comes from the one before by just the swaps of its change. A call alters only the changes at its own point in its own lead, and every other change is plain (piece.stet, ringing.stet).
- Every lead is rung. The last one stops at rounds if that comes up, and otherwise runs to its end (ringing.stet).
- Two callings of a method have the same rows for as long as they have the same calls. Moving a call leaves the rows as they were, up to the earlier of its old and new points (ringing.stet).
- Every repeat that's found is real, none is missed, and each is counted once, in order. The list under Check, which groups them into stretches and shows the first forty, is only tested (truth.stet).

**Edits**

- A method's call points are just the runs of changes that some call alters. A call is allowed at a point just when it alters a change there, and a piece has no other calls (method.stet, piece.stet).
- Placing, removing or switching a call leaves every other call alone. So does moving one, except that it trades places with a call that's already there. A move is refused only if either would land where it isn't allowed. Which point a drag or an arrow key picks is only tested (piece.stet).
- Changing the number of leads loses only the calls in the leads that are taken off (piece.stet).
- Editing the pattern adds no call, and each call that stays is in the same lead and alters one of the same changes. A call is lost only if it no longer alters any of those, or a later call takes its point. Bringing a call back with the next press, and the number that's said to be lost, are only tested (piece.stet, reshaping.stet).
- Editing, adding or removing one change leaves the others as they were, and editing what one call rings leaves the plain lead and the other call alone. Which swaps a press or typed text gives, and replacing the whole lead, are only tested (reshaping.stet).
- On another number of bells, every swap that fits is kept, and each new bell swaps with the place before it just when that's free. Adding bells loses no call, and taking them away again gives back the piece (reshaping.stet, piece.stet).

**Callings by position**

A word is one call of a calling, such as `sH:2`. The proofs are about the list of words and the length. Turning those into text and back is only tested: the positions' names, the counts and brackets, finding the parts, the messages, and that the field and the sheet show the same calling.

- The calling that's written has a word for each rung call, in order, and no other. Each word has the right call and position, and the right number after its colon (words.stet, composition.stet).
- A position is the traced bell's place in the row that ends the call's point. If the bells stop before that row, it's only tested (wording.stet).
- A calling that's taken gives a piece with just the words that were typed, and with none of its calls faded. It has the same title and method, and the length that was typed, if one was. That the page changes nothing after a refusal is only tested (composition.stet).
- For any piece and bell, the calling that's written is never refused, and gives the same leads, rows and rung calls. It has a length just when leaving that out would give another. Which length a calling gets without one is only tested (composition.stet).
- Counting the runs in a part, so that `H H H` is three of `H`, loses, adds and moves no word. A run is never left in two pieces, as in `2H H` (shorthand.stet).

**The call sheet**

- It lists each call that's rung once, in order, and no other. Each has its lead, its name, the row to say it in, the row that it brings up and the traced bell's place there. The headings, putting each word on its own call's line, and the shouts during playback, are only tested (calling.stet).

**Endings**

- A suggested ending has the piece's own method, and leaves alone the calls in the leads that it keeps. It gives up at most twelve of the leads before the first repeat. Those that are offered are listed shortest first, but there may be a shorter one (endings.stet).
- It's also approved, because each one is rung and checked before it's offered.
- The search's list of ways to call a lead has each call at every point that allows it (homeward.stet).
- These would hold if nothing were ever suggested. That the search finds endings, that they're short, that all their new calls are rung, and that it gives up leads only when it must, are only tested.

**Loops and saved pieces**

- The rule that picks each row to play starts within the loop, stays there and alternates the strokes. The only row that it skips is the first of a loop with an odd number of rows, on coming round. The timing and the gaps are only tested (loops.stet).
- Opening a piece keeps all your others, and the one that was open too, unless that's an unedited method or example. Deleting a piece keeps all the others. Telling whether a piece is unedited is only tested (shelf.stet).
- That a piece comes back from a save or a link is mostly only tested. What's proved is one step: if its saved fields are read back and give the same pattern, they give the same title, leads and calls (written.stet).

## What's only tested

All the rest, in these ways:

- The rules' tests compare with well-known lead ends, plain courses and extents. They compare the shortest ending with a brute-force search, in two methods and in short made-up patterns. They check how many leads it keeps on random true callings of up to 700 leads.
- Thousands of drawn patterns and callings go through a link and a saved shelf, and are edited and shouted. The largest possible piece is linked, edited and listed, and a link from the first version is opened.
- The callings of drawn pieces, of the library from every bell, and of the largest piece are written as text and typed back. Drawn runs in drawn parts are compared with the text that they should have, and read back. Positions and lengths are compared with slow versions that ring whole rows. Each refusal is tried, and so are 40-digit numbers and brackets 20,000 deep.
- The call sheet is measured on up to twelve bells, on screens from 320 pixels wide, and with its print styles at the widths of A5 and A4.
- Runs of presses are made on the page in drawn patterns. Each press is compared with typing its result, and so is the number of calls that it says were dropped. Each way of ending a run is tried.
- The page tests drag by mouse and finger, interrupt drags, read back the rows, lines and call sheet, check that the playhead stays in view, and check the order, pitch and timing of the blows, with each gap in a loop. Nine made-up pieces, one for each number of bells, are also opened, saved, passed on and printed.
- The page is measured under previews at 22 widths from 320 to 1400 pixels, and so are a short verdict and a very long one. A press or a drag after half typing is compared with the same after Enter, by mouse and by finger. The keys for Undo and Redo are compared with the buttons, in each kind of field. Each way of changing the piece is tried with the pointer resting on an ending.

Nothing tests what the bells sound like. The tests' browser draws no scrollbars, so that those don't move the page was only checked by hand. Two tabs are tested taking turns, and not saving at the same instant, since a browser has no lock on its storage.

## The code

site/src/rules/ has plain functions and their claims, state/ has the vars, and views/ draws them. The page tests are in site/src/.

It uses Stet's look, icons, tabs, menus, dialog, toasts, tooltips, shortcuts, range slider, data table and undo, and the drag tracking from extra/sortable. It leaves these:

- extra/sortable's lists, since a call goes to a fixed point and doesn't push its neighbors along.
- extra/zoomable, since the timeline draws only the leads near the window, and a drag on it has to move a call.
- extra/panes, since the side panel goes under the timeline on a narrow screen.
- The combobox, since fourteen methods fit in a menu.
- The data table's groups for a calling's parts, since they fold and draw only the rows in view, and a printout needs them all.
- The data table for the pattern editor, whose lines join into one picture and can't be sorted or spaced apart.
