// Where the pointer was last seen. A browser also reports moves that go nowhere.
var last_seen: (F64, F64)? = none

pub fn has_moved(event: PointerEvent) -> Bool {
  @last_seen != some((event.client_x, event.client_y))
}

// For the page's outermost element, which hears of a move after all that's inside it.
pub fn note_move(event: PointerEvent) { @last_seen = (event.client_x, event.client_y) }
