// Says whether the piece is approved, and how it fares on each of the two conditions.
import icons { Icon }
import ../rules/ringing { Ringing }
import ../rules/row

pub view Verdict(ringing: Ringing, is_preview: Bool) {
  live is_approved = ringing.is_approved()

  <section class="verdict" class.approved={@is_approved} aria-label="Verdict" role="status">
    <div class="seal">
      <Icon name={if @is_approved { icons.badge_check } else { icons.bell_off }}/>
      <div>
        <h2>
          if @is_approved { "Approved" } else { "Not approved" }
        </h2>
        <p id="length">
          "{ringing.changes().with_noun("change", "changes")} in "
          "{ringing.piece.leads.with_noun("lead", "leads")}"
        </p>
      </div>
      if is_preview { <span class="badge">"Preview"</span> }
    </div>
    <Condition is_met={ringing.repeats.is_empty()}>
      <strong id="truth">
        if ringing.repeats.is_empty() {
          "No row repeats"
        } else {
          {ringing.repeats.size.with_noun("row repeats", "rows repeat")}
        }
      </strong>
      <small id="first-repeat">
        if ringing.repeats.first() is some(repeat) {
          "Row {repeat.again} is row {repeat.first} again"
        } else {
          "Ringers call that true"
        }
      </small>
    </Condition>
    <Condition is_met={ringing.comes_home()}>
      <strong id="home">
        if ringing.comes_home() { "Comes home" } else { "Doesn't come home" }
      </strong>
      <span class="last-row" id="last-row">
        <small>"Ends at "</small>
        for place, bell in ringing.rows[ringing.changes()].bells key place {
          <b class.astray={bell != place + 1}>{row.symbol(bell)}</b>
        }
      </span>
    </Condition>
  </section>
}

view Condition(is_met: Bool, children: view()) {
  <div class="condition" class.met={is_met}>
    <Icon name={if is_met { icons.circle_check } else { icons.circle_x }}/>
    <div>children()</div>
  </div>
}
