// The panel beside the timeline.
import widgets/tabs
import ../state/editor
import ./check { Check }
import ./pattern { Pattern }

table Section | label: Str {
  check       | "Check"
  pattern     | "Pattern"
}

var section = Section.check

fn show(chosen: Section) {
  // An ending that's removed from under the pointer never hears the pointer leave.
  editor.try_out(none)
  @section = chosen
}

pub view SidePanel() {
  <aside class="side-panel">
    <tabs.Tabs
      id="sections"
      aria-label="Sections"
      items={Section.all}
      selected={@section}
      on.select={show(value)}
    >
      view label(item) { {item.label} }
    </tabs.Tabs>
    <tabs.Panel id="sections">
      match @section {
        :check => <Check/>
        :pattern => <Pattern/>
      }
    </tabs.Panel>
  </aside>
}
