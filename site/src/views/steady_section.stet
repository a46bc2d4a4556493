// A section that grows and shrinks with the page, unless it has a height to keep to.
pub view SteadySection(frozen_height: F64?, children: view(), ...section) {
  <section style.flex={if frozen_height is some(height) { "0 0 {height}px" } else { none }} ...>
    children()
  </section>
}
