// The suggested endings. Pointing at one shows it in the timeline, and pressing it takes it.
import worker
import ../rules/endings { Ending, suggest_endings }
import ../rules/piece { Piece }
import ../rules/words { words_of }
import ../state/editor
import ../state/player
import ../state/pointer
import ../state/preview
import ../state/viewport

fn with_title(take piece: Piece, title: Str) -> Piece {
  piece.title = title
  piece
}

pub view Endings() {
  // The title has no bearing on the endings, so they stay listed when it changes.
  live untitled = with_title(editor.piece, "")

  // The piece is kept with its endings, so that those of an earlier version are never offered.
  var found: (Piece, List<Ending>)? = none

  task search {
    restart on @untitled

    piece = copy @untitled
    endings = await worker.run(() => suggest_endings(piece)) else suggest_endings(piece)
    @found = (piece, endings)
  }

  <section aria-label="Endings">
    <h3>"Short endings"</h3>
    if @found is some((piece, endings)) and piece == @untitled {
      if endings.is_empty() {
        <p>"No short ending was found. Try changing an earlier call, or the pattern."</p>
      } else {
        <p>"Each of these is approved. Point at one to see it, and press to take it."</p>
        <ul>
          for index, ending in endings key index { <li><Suggestion ending={ending}/></li> }
        </ul>
      }
    } else {
      <p aria-busy="true">"Looking for a way home…"</p>
    }
  </section>
}

view Suggestion(ending: Ending) {
  live words = words_of(ending.piece, player.bell)

  // An ending that's listed under a resting pointer hasn't been pointed at.
  fn point(event: PointerEvent) {
    if not event.touch and pointer.has_moved(event) { preview.note(:moved_on_ending(ending.piece)) }
  }

  fn adopt() {
    (piece, last_row) = (with_title(ending.piece, editor.piece.title), ending.changes)
    editor.change(it => it = copy piece)
    viewport.reveal_row_once_drawn(last_row)
  }

  <button
    class="plain ending"
    on.pointermove={point(event)}
    on.pointerleave={preview.note(:left_ending)}
    on.click={adopt()}
  >
    <span class="lead-in">{lead_in(ending)}</span>
    <span class="length">{ending.changes.with_noun("change", "changes")}</span>
    <span class="route">
      for lead in ending.kept..ending.piece.leads {
        <span class="calls">
          for spot in ending.piece.spots_in(lead) key spot.point {
            call = ending.piece.call_at(spot)
            <span data-call={call}>
              {call?.label else "Plain"}
              if @words.get(spot) is some(word) {
                " " <b class="position">{word.position.text(ending.piece.method.bells)}</b>
              }
            </span>
          }
          if ending.piece.method.points.is_empty() { <span>"Plain"</span> }
        </span>
      }
    </span>
  </button>
}

fn lead_in(ending: Ending) -> Text {
  if ending.kept == ending.piece.leads {
    "Stop when it comes home in lead {ending.kept}"
  } else if ending.kept == 0 {
    "Start afresh with"
  } else {
    "After lead {ending.kept}, ring"
  }
}
