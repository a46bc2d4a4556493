// Explains change ringing and the page to someone who's new to either.
import widgets/dialog
import widgets/shortcuts
import ../state/commands

pub view Introduction() {
  <section aria-label="Introduction">
    <h3>"New to change ringing?"</h3>
    <p>
      "The bells ring in a new order in every row, and a call shuffles all that follows it. The aim "
      "is to get back to the opening order with no other row rung twice. "
      <button class="link" on.click={commands.show_guide(true)}>"Read the guide"</button>
    </p>
  </section>
}

pub view Guide() {
  <dialog.Dialog class="guide" aria-label="Guide" on.close={commands.show_guide(false)}>
    <h2 tabindex="-1" autofocus>"How it works"</h2>
    <p>
      "A tower bell is too heavy to play tunes on. It can only be held back or hurried by one place, "
      "so ringers swap neighbors to weave a new order every time."
    </p>
    <dl class="terms">
      <dt>"Row"</dt>
      <dd>
        "Every bell, once. The first is rounds, from the highest bell to the lowest. Ten, eleven and twelve are written 0, E and T."
      </dd>
      <dt>"Change"</dt>
      <dd>"The swaps that make the next row. Set them under Pattern."</dd>
      <dt>"Lead"</dt>
      <dd>
        "Once through the pattern, drawn as a column. The blue line is the bell that you're tracing, and the gold one is bell 1."
      </dd>
      <dt>"Bob, single"</dt>
      <dd>
        "The two calls. Each alters a change or two, at the dotted rule. Drag one onto a lead, or press the + under it. On a call, the left and right arrows move it and Delete removes it."
      </dd>
      <dt>"Approved"</dt>
      <dd>
        "The last row is rounds, and no other row repeats. The bells stop as soon as they reach rounds in the last lead."
      </dd>
      <dt>"Practice"</dt>
      <dd>
        "Press a bell to trace it, and a row to go there. Shift-click another row to loop between the two. On an odd number of bells, you'll hear one more keeping the beat at the back."
      </dd>
    </dl>
    <shortcuts.Sheet commands={commands.commands}/>
    <footer><button class="primary" on.click={commands.show_guide(false)}>"Close"</button></footer>
  </dialog.Dialog>
}
