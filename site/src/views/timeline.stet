// The leads side by side, in the order that they're rung.
import icons { Icon }
import ../state/editor
import ../state/player
import ../state/viewport
import ./lead { LeadRows }
import ./spot { SpotButton }

pub view Timeline() {
  <section id="timeline" aria-label="Timeline" tabindex="0" on.scroll={viewport.note_scroll(event)}>
    <div id="leads">
      <div style.width="{viewport.first_drawn * viewport.lead_width}px"></div>
      for lead in viewport.first_drawn..viewport.end_drawn { <Lead lead={lead}/> }
      <div style.width="{(editor.shown.piece.leads - viewport.end_drawn) * viewport.lead_width}px"></div>
    </div>
  </section>
}

view Lead(lead: Int) {
  <div class="lead" id="lead-{lead + 1}" style.width="{viewport.lead_width}px">
    <header>
      "Lead {lead + 1}"
      <button
        class="plain"
        aria-label="Loop lead {lead + 1}"
        data-tip="Loop this lead"
        on.click={player.loop_lead(lead)}
      >
        <Icon name={icons.repeat}/>
      </button>
    </header>
    <LeadRows lead={lead}/>
    <footer class.pinned={viewport.are_calls_pinned}>
      for spot in editor.shown.piece.spots_in(lead) key spot.point { <SpotButton spot={spot}/> }
    </footer>
  </div>
}
