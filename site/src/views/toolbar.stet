// The controls above the timeline.
import icons { Icon }
import ../rules/piece { LeadCount, most_leads }
import ../state/editor
import ../state/viewport
import ./number_field { NumberField }
import ./tray { Tray }

pub view Toolbar() {
  <div class="toolbar">
    <Tray/>
    <LeadCounter/>
    <button
      class="ghost small"
      disabled={editor.piece.calls.is_empty()}
      on.click={editor.change(it => it.clear_from(0))}
    >
      "Clear calls"
    </button>
  </div>
}

view LeadCounter() {
  live leads = editor.piece.leads

  fn set_leads(count: LeadCount) { editor.change(it => it.set_leads(count)) }

  fn show_last_lead() {
    viewport.reveal_row_once_drawn(editor.actual.span_of(@leads - 1).first + 1)
  }

  fn step_to(count: LeadCount) {
    set_leads(count)
    show_last_lead()
  }

  <div class="counter" role="group" aria-label="Length">
    <button
      class="icon small"
      aria-label="Remove the last lead"
      disabled={@leads == 1}
      on.click={step_to(@leads - 1)}
    >
      <Icon name={icons.minus}/>
    </button>
    <NumberField
      label="Leads"
      number={@leads}
      least={1}
      most={most_leads}
      on.enter={set_leads(value)}
      on.confirm={show_last_lead()}
    />
    <span>
      if @leads == 1 { "lead" } else { "leads" }
    </span>
    <button
      class="icon small"
      aria-label="Add a lead"
      disabled={@leads == most_leads}
      on.click={step_to(@leads + 1)}
    >
      <Icon name={icons.plus}/>
    </button>
  </div>
}
