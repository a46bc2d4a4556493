// The supply of calls to drag onto the timeline, and the call that's in the hand.
import browser
import icons { Icon }
import widgets/toasts
import ../rules/method { Call }
import ../state/carrying { Held }
import ../state/editor

pub view Tray() {
  live is_bin = carrying.held?.from is not none
  live hint = if editor.piece.method.points.is_empty() {
    "This pattern has no calls yet."
  } else {
    "Drag a call onto a lead, or move one that's there."
  }

  <div id="tray" class.bin={@is_bin} class.aimed={@is_bin and carrying.target == :tray}>
    for call in Call.all {
      if not editor.piece.method.has_point_for(call) { continue }
      <button
        class="plain token"
        data-call={call}
        aria-label="New {call.name}"
        on.pointerdown={carrying.drag.begin(Held { call }, event.handle, on_handle: true)}
        on.click={toasts.show("Drag it onto a lead, or press a + under one.")}
      >
        <Icon name={icons.grip_vertical}/>
        {call.label}
      </button>
    }
    <div class="hints">
      <small id="tray-hint">
        if @is_bin { "Drop it here to remove it." } else { {@hint} }
      </small>
      // The usual hint may take more lines, and the tray mustn't shrink as a call is lifted.
      if @is_bin { <small class="spacer">{@hint}</small> }
    </div>
  </div>
}

pub view CallInHand() {
  if carrying.held is some(held) {
    <div
      class="token in-hand"
      data-call={held.call}
      style.left="{carrying.drag.pointer.x}px"
      style.top="{carrying.drag.pointer.y}px"
      on.mount={await follow_hand()}
    >
      {held.call.label}
    </div>
  }
}

// The timeline scrolls while the hand is near its edge, which brings other leads under it.
fn follow_hand() {
  timeline = document.element("section#timeline")
  carrying.drag.capture_in(timeline)
  var last_frame = await Window.next_frame()
  loop {
    now = await Window.next_frame()
    carrying.drag.scroll_near_edges(timeline, min(now - last_frame, 50.0))
    carrying.aim()
    last_frame = now
  }
}
