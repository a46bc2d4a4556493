// The panel beside the timeline.
import widgets/tabs
import ../state/preview
import ./call_sheet { CallSheet }
import ./check { Check }
import ./pattern { Pattern }

table Section | label: Str {
  check       | "Check"
  pattern     | "Pattern"
  calls       | "Call sheet"
}

var section = Section.check

fn show(chosen: Section) {
  preview.note(:panel_chosen)
  @section = chosen
}

action print() {
  skip if running

  show(:calls)
  await next_draw()
  Window.print()
}

// The browser's own Print command gets the call sheet too.
task prepare_for_printing {
  loop {
    await Window.wait_for(["beforeprint"])
    show(:calls)
  }
}

pub view SidePanel() {
  <aside class="side-panel">
    <tabs.Tabs
      id="sections"
      aria-label="Sections"
      items={Section.all}
      selected={@section}
      on.select={show(value)}
    >
      view label(item) { {item.label} }
    </tabs.Tabs>
    <tabs.Panel id="sections">
      match @section {
        :check => <Check on.print={print()}/>
        :pattern => <Pattern/>
        :calls => <CallSheet/>
      }
    </tabs.Panel>
  </aside>
}
