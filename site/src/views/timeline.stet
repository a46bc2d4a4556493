// The leads side by side, in the order that they're rung.
import icons { Icon }
import ../state/layout
import ../state/player
import ../state/preview
import ../state/viewport
import ./lead { LeadRows }
import ./spot { SpotButton }
import ./steady_section { SteadySection }

pub view Timeline() {
  <SteadySection
    id="timeline"
    class="timeline"
    aria-label="Timeline"
    tabindex="0"
    frozen_height={layout.frozen?.timeline_height}
    on.scroll={viewport.note_scroll(event)}
  >
    <div id="leads" style.min-width="{layout.frozen?.leads_width else 0.0}px">
      <div style.width="{viewport.first_drawn * viewport.lead_width}px"></div>
      for lead in viewport.first_drawn..viewport.end_drawn { <Lead lead={lead}/> }
      <div style.width="{(preview.shown.piece.leads - viewport.end_drawn) * viewport.lead_width}px"></div>
    </div>
  </SteadySection>
}

view Lead(lead: Int) {
  <div class="lead" id="lead-{lead + 1}" style.width="{viewport.lead_width}px">
    <header>
      "Lead {lead + 1}"
      <button
        class="plain"
        aria-label="Loop lead {lead + 1}"
        data-tip="Loop this lead"
        on.click={player.loop_lead(lead)}
      >
        <Icon name={icons.repeat}/>
      </button>
    </header>
    <LeadRows lead={lead}/>
    <footer class.pinned={viewport.are_calls_pinned}>
      for spot in preview.shown.piece.spots_in(lead) key preview.shown.piece.changes_after(spot) {
        <SpotButton spot={spot}/>
      }
    </footer>
  </div>
}
