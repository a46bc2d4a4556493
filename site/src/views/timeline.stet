// The leads side by side, in the order that they're rung.
import ../state/editor
import ./lead { LeadRows, lead_width }
import ./spot { SpotButton }

// A peal has hundreds of leads, so only this many round the visible ones are drawn.
const most_drawn = 32
const drawn_behind = 4

var scrolled = 0

live width = lead_width(editor.piece.method.bells)
live first_drawn = max(0, min(@scrolled / @width - drawn_behind, editor.piece.leads - most_drawn))
live end_drawn = min(@first_drawn + most_drawn, editor.piece.leads)

pub view Timeline() {
  <section
    id="timeline"
    aria-label="Timeline"
    tabindex="0"
    on.scroll={@scrolled = event.left.to_int_clamped(0, 1_000_000)}
  >
    <div id="leads">
      <div style.width="{@first_drawn * @width}px"></div>
      for lead in @first_drawn..@end_drawn { <Lead lead={lead}/> }
      <div style.width="{(editor.piece.leads - @end_drawn) * @width}px"></div>
    </div>
  </section>
}

view Lead(lead: Int) {
  <div class="lead" id="lead-{lead + 1}" style.width="{@width}px">
    <header>"Lead {lead + 1}"</header>
    <LeadRows lead={lead}/>
    <footer>
      for spot in editor.shown.piece.spots_in(lead) key spot.point { <SpotButton spot={spot}/> }
    </footer>
  </div>
}
