// The controls above the timeline.
import icons { Icon }
import widgets/toasts
import ../rules/piece { LeadCount, most_leads }
import ../state/editor
import ./tray { Tray }

pub view Toolbar() {
  <div class="toolbar">
    <Tray/>
    <LeadCounter/>
    <button
      class="ghost small"
      disabled={editor.piece.calls.is_empty()}
      on.click={editor.change(it => it.clear_all())}
    >
      "Clear calls"
    </button>
  </div>
}

view LeadCounter() {
  live leads = editor.piece.leads
  var typed = ""

  task follow_piece {
    restart on @leads

    @typed = "{@leads}"
  }

  fn set_leads(wanted: Int?) {
    if LeadCount.of(wanted else 0) is some(count) {
      editor.change(it => it.set_leads(count))
    } else {
      toasts.show("A piece has from 1 to {most_leads} leads.", kind: :warning)
    }

    @typed = "{editor.piece.leads}"
  }

  <div class="counter" role="group" aria-label="Length">
    <button
      class="icon small"
      aria-label="Remove the last lead"
      disabled={@leads == 1}
      on.click={set_leads(@leads - 1)}
    >
      <Icon name={icons.minus}/>
    </button>
    <label>
      <input
        inputmode="numeric"
        aria-label="Leads"
        value={edit @typed}
        on.change={set_leads(@typed.trim().to_int())}
      />
      if @leads == 1 { "lead" } else { "leads" }
    </label>
    <button
      class="icon small"
      aria-label="Add a lead"
      disabled={@leads == most_leads}
      on.click={set_leads(@leads + 1)}
    >
      <Icon name={icons.plus}/>
    </button>
  </div>
}
