// During a drag the layout is frozen, so that nothing moves from under the pointer, whatever a
// field that takes effect does to the piece.
import page

pub data Sizes { overview_height: F64, timeline_height: F64, leads_width: F64 }

pub var frozen: Sizes? = none

pub fn freeze() { @frozen = measure() }

pub fn thaw() { @frozen = none }

fn measure() -> Sizes? {
  Sizes {
    overview_height: (try page.rect(".overview")).height,
    timeline_height: (try page.rect("#timeline")).height,
    leads_width: (try page.rect("#leads")).width,
  }
}
