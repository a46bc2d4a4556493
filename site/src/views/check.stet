// What stands between the piece and approval, and how to put it right.
import icons { Icon }
import ../rules/truth { Stretch, stretches_of }
import ../state/editor
import ../state/player
import ./endings { Endings }
import ./guide { Introduction }

const most_listed = 40

pub view Check(on.print) {
  if editor.actual.is_approved() {
    <section>
      <h3>"Ready to ring"</h3>
      <p>"The bells come back to their opening order, and no other row is rung twice."</p>
      <button on.click={on.print()}><Icon name={icons.printer}/>"Print the calls"</button>
    </section>
  } else {
    <Endings/>
    if not editor.actual.repeats.is_empty() { <Repeats/> }
  }
  <Introduction/>
}

view Repeats() {
  live stretches = stretches_of(editor.actual.repeats)

  <section aria-label="Repeated rows">
    <h3>"Repeated rows"</h3>
    <ul>
      for stretch in @stretches.first_items(most_listed) key stretch.from.again {
        <li><StretchLine stretch={stretch}/></li>
      }
    </ul>
    if @stretches.size > most_listed {
      <p>"The timeline shows the later ones, which aren't listed here."</p>
    }
  </section>
}

view StretchLine(stretch: Stretch) {
  (from, to) = (stretch.from, stretch.to)

  if from == to {
    <RowLink row={from.again}>"Row {from.again}"</RowLink>
    " repeats "
    <RowLink row={from.first}>"row {from.first}"</RowLink>
  } else {
    (low, high) = (min(from.first, to.first), max(from.first, to.first))
    <RowLink row={from.again}>"Rows {from.again}–{to.again}"</RowLink>
    " repeat "
    <RowLink row={low}>"rows {low}–{high}"</RowLink>
    if stretch.is_backward() { ", backward" }
  }
}

view RowLink(row: Int, children: view()) {
  <button class="link" on.click={player.cue(row)}>children()</button>
}
