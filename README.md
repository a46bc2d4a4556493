# Bell Ringing Call Editor

This web page helps a conductor plan a piece of change ringing. When you move one of the conductor's calls, every row after it reshuffles, and the page shows which rows repeat and whether the bells come home. It also suggests endings, plays the piece and prints the calls.

## The words that you need

- A **row** is every bell rung once, in some order, such as `214365`. A piece opens with **rounds**, which is `123456`.
- A **change** makes the next row, by swapping some pairs of neighboring bells.
- A **method** is a pattern of changes that's rung over and over. Once through it is a **lead**.
- A **call** is the conductor's shout to alter a change or two. There are two kinds, the **bob** and the **single**, and the method says what each one does.
- A **call point** is a stretch of the lead that a call can alter. Most methods have one, at the lead's end.
- A **calling** lists a piece's calls in shorthand, such as `W B sB sH`. Each word names the place where its call leaves one chosen bell, the **traced bell**. An `s` marks a single.
- A piece **comes home** if it ends in rounds, and is **false** if it repeats any other row. The page **approves** one that comes home and isn't false.

## Starting it

The page runs in the browser, with no server of its own. It's written in Stet, whose pages are experimental, and has been tried only in Chromium. Run this in the project's folder, and open http://127.0.0.1:8080.

    stet run --watch

## From a false piece to its printed calls

1. The page first opens on "One call astray", whose calling is `W B sB sT /6`. It says "Not approved", because 12 rows repeat and the bells don't come home. The repeated rows are red.
2. Drag the single under lead 5 to the + under lead 6. The page now says "Approved", with 72 changes in 6 leads, and the calling is `W B sB sH`.
3. Under Check, press "Print the calls". The sheet has this table.

| Lead | Call | Position | Say it in row | Brings up | Bell 6's place |
|-|-|-|-|-|-|
| 1 | Bob | W | 10 315264 | 123564 | 5 |
| 3 | Bob | B | 34 614352 | 136452 | 3 |
| 4 | Single | sB | 46 615324 | 163524 | 2 |
| 6 | Single | sH | 70 214356 | 123456 | 6 |

The first line tells the conductor to say "Bob" during row 10, which is `315264`. The bob leads to the row `123564`, where bell 6 is fifth.

## What else you can do

- To add a call, drag a bob or a single from the tray onto a lead, or press the + under the lead. To remove one, drag it back to the tray. The arrow keys move the call that has the focus.
- Type in **Calling** to replace all the calls at once, as in `3(W 3H)`.
- **Check** lists the repeated rows and suggests short endings. Move the pointer on an ending to preview it, and press to take it.
- **Pattern** edits the method. Press between two places to swap them, or type the pairs, such as `1-2 3-4`. The place notation of ringers' books works too. Edit the lead "with a bob" or "with a single" to say what that call does, and it's then allowed wherever it differs from the plain lead.
- **Play** rings the piece and traces the bell that you pick. **Loop** repeats any range of rows, and can leave your bell silent.
- **Pieces** has fourteen methods, some examples and your own work, which is saved in the browser. The link button copies a piece to send to someone.
- **Undo** and **Redo** give back the whole piece. Their keys are Ctrl+Z and Ctrl+Shift+Z.

## What's proved and what's only tested

The proofs hold for every pattern and every set of calls, and are about what the rules work out. It's only tested that the page acts on each press, drag and key, and then draws, plays, saves and prints the right thing. The proofs don't rule out a crash.

| Subject | What's proved | What's only tested |
|-|-|-|
| Rows | Every row has each bell once, and no bell moves more than one place. Each row follows from the method and the calls, and a call alters only its own point. | The methods match the ones in ringers' books. |
| Approval | A piece is approved just when it comes home with no other row repeated. Every repeat that's found is real, and none is missed. | Check groups the repeats into stretches. |
| Editing calls | Placing, moving or removing a call disturbs no other, except one that it replaces or trades places with. A move leaves alone the rows before its old and new points. | A drag or an arrow key picks the right point. |
| Editing the pattern | No call is made up or leaves its lead. One is lost only if it no longer alters any of its changes, or a later call takes its point. Adding bells loses none. | Presses and typing give the right swaps, a later press brings a call back, and the lost calls are counted. |
| Callings | The words that the page writes give back the same leads and rows, and the same calls wherever those are rung. A calling that's taken has just the calls that its words name. | Words turn into text and back. A position is right even if the bells stop partway through its call. A calling with no length gets the right one, and a refused one changes nothing. |
| Call sheet | Each call that's rung is listed once, in order, with its lead, the row to say it in, the row that it brings up and the bell's place. | Each line has its own call's position, and the sheet shows the same calling as the field. |
| Endings | An ending keeps the method and the calls in the leads that it keeps, and gives up at most twelve of the leads before the first repeat. It's approved, because each is rung and checked before it's offered. | The search finds endings at all, they're short, and it gives up leads only when it must. |
| Loops | The rows that are picked to play stay within the loop. None is skipped, except the first of a loop with an odd number of rows. | The bells strike at the right pitch and time. |
| Saved pieces | Opening or deleting a piece loses no other, except a built-in one that's unedited. | The page can tell an unedited piece, and a piece comes back whole from a save or a link. |

The tests compare with known results and with slow, plain models, on thousands of made-up pieces and on the largest possible one. They also work the page by mouse, finger and keys, at widths from 320 pixels. Nothing tests what the bells sound like, or two tabs saving in the same instant. The tests' browser draws no scrollbars, so those were only checked by hand.

## The rules that must always hold

1. Every row has each bell exactly once.
2. No bell moves more than one place between rows.
3. A piece is approved only if it returns to its opening order with no other row repeated.
4. For any piece and any traced bell, typing the calling that the page wrote gives the same leads, rows and rung calls.
5. A calling is taken whole, with every call at the position typed, or the piece doesn't change at all.
6. The field and the call sheet always show the same calling. Text that's still being typed or mended isn't a calling yet.
7. Shortening changes only how a calling is written, and never a call, a row or the verdict.

## Where the brief is silent

### Pieces and endings

- A piece opens in rounds, and has 4 to 12 bells, up to 64 changes in a lead, and up to 700 leads. It needs at least two changes to come home.
- If rounds comes up during the last lead, the piece ends there. Any later call is **faded**, which means that it isn't rung or printed. In an earlier lead, rounds is a repeat.
- An ending keeps the leads before the first repeat. If it finds no way home from there, it gives up more, one at a time, to a limit of twelve. The search tries each call at every point, but only forty ways to make two calls in a lead, and never three. It also stops after a set amount of work, so it can miss an ending or the shortest one.
- All of a browser's tabs show the same piece. An edit in one clears Undo in the others.

### Calls

- A call that's moved onto another trades places with it. One from the tray replaces it.
- A placed call's line is drawn just above the first row that it alters, and an empty point's where the point begins. A drag can aim at either.
- A call is said two rows before the first row that it alters, or in the opening row if that's too soon. It brings up the row that ends its call point. If two are close together, playback shows the one that was said last.
- The calls stay in view as a long lead scrolls, unless it has more than four call points.

### Previews and drags

- A **preview** shows what a drop or an ending would give. An ending's preview starts only when the pointer moves on it. After any edit, Undo or Redo, the page shows the piece itself and its own verdict.
- Pointing at an ending or carrying a call doesn't shift the endings, the tray or the timeline's frame, at any width from 320 pixels. The verdict takes the same room whatever it says, the timeline always has its scrollbar, and playback doesn't scroll it during a drag. Holding a call near its edge does.

### Fields

What you type takes effect on Enter or when the focus leaves. Until then it's **half typed**, for as long as it differs from what's in force, and so is text that was refused. This is what happens to half-typed text:

| If you | Then |
|-|-|
| Press Enter or Tab | It takes effect. Only these two scroll a typed length to the last lead. |
| Press or drag something | It takes effect as the press ends or the call is lifted, and the timeline doesn't move meanwhile. The press or the drag then acts where it was aimed. If the text took away what was pressed or lifted, nothing more happens. |
| Press an ending | A title is saved, and the ending is taken. If a length or a calling changes the piece, no ending is taken, since those listed were for the old piece. |
| Reload | A title is saved, as it is however you leave it. Any other text is dropped. |
| Press Ctrl+Z or Ctrl+Shift+Z | Only that text is affected. With nothing half typed, the keys do what the Undo and Redo buttons do. But if they've taken all the typing back and Redo has nothing to do, Ctrl+Shift+Z types it again. |

### Editing the pattern

- When the pattern is edited, a call stays with the first of its changes that it still alters, and is dropped if there's none. A new lead is lined up with the old one at its end. If two call points run together, the later one's call stays.
- Presses that follow one another on the same change, in the same version of the lead, give just what typing their result would have given before the first. So a call that one press drops can come back with the next. Any other edit, Undo, Redo, opening a piece, an edit in another tab or a reload ends the run, but looking at another version or panel doesn't. Each press is one step for Undo, and says how many calls it drops, even if it brings back others.
- Bells are added one at a time, however many are asked for. In every change, plain or called, the new bell swaps with the place before it if that place had no swap, and otherwise stays put. No rule suits every method, so check the calls afterwards: on six bells, Plain Bob Minimus's bob becomes 16, where Plain Bob Minor has 14. Taking bells away keeps the swaps that still fit.

### Playback and loops

- Each bell is rung at two **strokes** in turn. Even rows are backstrokes, and have a gap after them. To keep the strokes alternating, a loop with an odd number of rows, three or more, leaves out its first whenever it comes round. A loop of one row rings it at each stroke in turn, starting with its own. If it's widened during the other stroke, it rings the row once more before it goes on.
- Playback that's outside a loop starts afresh from the loop's first row, at that row's own stroke. That's at once if a row outside is picked, and when the row ends if the loop is moved off it.
- On an odd number of bells, one more is heard at the end of every row. It isn't part of the rows.

## Callings by position

A call's position is the traced bell's place in the row that ends the call's point, even if the bells stop sooner. Each rung call shows it, on the timeline and in suggested endings.

| Name | Place |
|-|-|
| `H`, for Home | the last |
| `W`, for Wrong | the last but one, on six bells or more |
| `M`, for Middle | the last but two, on seven or more |
| `I`, `B` | 2nd and 3rd, for a bob |
| `B`, `T` | 2nd and 3rd, for a single |
| `F`, `V` | 4th and 5th |

A single has `s` in front, as in `sH` or `s7`. Any name that fits is read, and so is the place's number. The page writes the first name that fits, or else the number. **Some methods name their positions differently, so numbers are the safe way** to copy a calling from a book.

### Typing a calling

- Spaces or commas separate calls, and capitals don't matter. Brackets need one between them and their neighbors too, and a line break counts as a space.
- Each call goes to the first point after the previous call that allows it and where it would have that position. `H:2` takes the second such point.
- A number straight before a letter or a bracket repeats it, as in `3H`, `2sW` or `2(W 3H)`. So `3(7)` is three bobs at 7ths, and `3H:2` is `H:2` three times. Brackets may nest, but can't be empty. Numbers start at 1.
- The piece ends with the first lead, from the last call's on, in which rounds comes up. If none does within 700 leads, it ends with the last call's lead, or lead 1 without calls. A final `/8` makes it 8 leads instead.
- Entering a calling replaces all the calls and the length, as one step for Undo. The title and pattern stay. A false calling is taken, and judged like any other.
- It's refused if it can't be read, names a position that these bells haven't got, has a call that doesn't come up within 700 leads, or has a length that's over 700 or leaves a call out. The text stays to be mended, until Escape, an edit, Undo, Redo, opening a piece or tracing another bell.
- It's also refused if the bells would come home in the last call's lead but before that call, which would leave it faded. In Stedman Doubles, `sF sH` comes round at row 38, so a third call at row 42 is refused. The message gives the length that rings on past rounds.

### How the page writes a calling

- The field has a word for each rung call, with `:2` or a length only where it's needed.
- If the words are one stretch repeated, that stretch is a **part**. The parts are found first, and the calling is written as `3(W 3H)`, with the shortest such part.
- Within the part, a word that comes two or more times running is written once, with the count in front: `3H`, `2sW`, `2H:2`. Words have to match in full, so `H`, `sH` and `H:2` all differ. A run never reaches into the next part, so `3(W H W)` stays as it is.
- A run of bobs at a numbered place has brackets, as it does when it's typed: `3(7)`, `2(7:2)`. Without them, `37` would be read as a place. Singles need none: `3s7`.
- Three Homes and nothing else are `3H`, and are still three parts on the sheet. Nothing else is shortened, so a longer stretch that repeats inside a part stays written out.
- The field grows to fit, and scrolls once it has eight lines. During a drag it waits for the drop.
- The call sheet gives the calling, as the field writes it, and its bell. Its table has a line and a word for each call, and a heading before each part. Its type shrinks if that's needed for every column to fit. If the bells stop partway through a call's point, “Brings up” and the bell's place are for the last row that's rung, so the place can differ from the position.

## Limits

- **A damaged save isn't rescued.** If one saved piece can't be read, none is shown. The page warns of that until the next edit, which moves the old text to `pieces.unread` in the browser's storage, where the page can't get at it. Opening a link does that at once, so it sets a damaged save aside with no warning. No way is known for the page itself to write such a save.
- **A reload clears Undo.** Deleting doesn't ask first, so a deleted piece can't be brought back after a reload.
- **Two tabs that save in the same instant can lose an edit.** That takes saves within about 5 ms of each other.
- **A shout can move the playback bar.** During playback of a piece of 1,000 rows or more, a shout such as "That's all!" can rewrap the bar at a few window widths. That moves what's near it for two rows.

## The code

    stet test       # runs the tests, some of which need Chromium
    stet prove      # proves the claims
    stet release    # writes the site to site/dist

- site/src/rules/ has plain functions, with their claims and their tests. The claims say exactly what's proved. A spec function or a test's slow model may look like a copy of the code that it checks, and has to stay separate from it.
- site/src/state/ has the vars, and site/src/views/ draws them. Build any new text field on `TextBox`.
- The page tests are in site/src/, and the first line of each file says what belongs in it. They share helpers.tests, and rules/sketches.tests makes up pieces for all the tests.

The page uses Stet's look, icons, tabs, menus, dialog, toasts, tooltips, shortcuts, range slider, data table and undo, and the drag tracking from extra/sortable. It leaves these:

- extra/sortable's lists, since a call goes to a fixed point and doesn't push its neighbors along.
- extra/zoomable, since the timeline draws only the leads near the window, and a drag on it has to move a call.
- extra/panes, since the side panel goes under the timeline on a narrow screen.
- The combobox, since fourteen methods fit in a menu.
- The data table's groups for a calling's parts, since they fold and draw only the rows in view, and a printout needs them all.
- The data table for the pattern editor, whose lines join into one picture and can't be sorted or spaced apart.
