// Explains change ringing and the page to someone who's new to either.
import widgets/dialog
import widgets/shortcuts
import ../rules/piece { most_leads }
import ../state/commands

pub view Introduction() {
  <section aria-label="Introduction">
    <h3>"New to change ringing?"</h3>
    <p>
      "The bells ring in a new order in every row, and a call shuffles all that follows it. The aim "
      "is to get back to the opening order with no other row rung twice. "
      <button class="link" on.click={commands.show_guide(true)}>"Read the guide"</button>
    </p>
  </section>
}

pub view Guide() {
  <dialog.Dialog class="guide" aria-label="Guide" on.close={commands.show_guide(false)}>
    <h2 tabindex="-1" autofocus>"How it works"</h2>
    <p>
      "A tower bell is too heavy to play tunes on. It can only be held back or hurried by one place, "
      "so ringers swap neighbors to weave a new order every time."
    </p>
    <dl class="terms">
      <dt>"Row"</dt>
      <dd>
        "Every bell, once. The first is rounds, from the highest bell to the lowest. Ten, eleven and twelve are written 0, E and T."
      </dd>
      <dt>"Change"</dt>
      <dd>"The swaps that make the next row. Set them under Pattern."</dd>
      <dt>"Lead"</dt>
      <dd>
        "Once through the pattern, drawn as a column. The blue line is the bell that you're tracing, and the gold one is bell 1."
      </dd>
      <dt>"Bob, single"</dt>
      <dd>
        "The two calls. Each alters a change or two, at the dotted rule. Drag one onto a lead, or press the + under it. On a call, the left and right arrows move it and Delete removes it."
      </dd>
      <dt>"Approved"</dt>
      <dd>
        "The last row is rounds, and no other row repeats. The bells stop as soon as they reach rounds in the last lead."
      </dd>
      <dt>"Preview"</dt>
      <dd>
        "While you carry a call, or once you move the pointer on an ending, the page shows what "
        "you'd get, and nothing shifts. After any edit, Undo or Redo, it shows your own piece again."
      </dd>
      <dt>"Fields"</dt>
      <dd>
        "What you type takes effect on Enter, or when you press or drag something else. That press "
        "or drag still acts where you aimed it. But if a length or a calling changes the piece, that "
        "press takes no ending, since those listed were for the old piece."
      </dd>
      <dt>"Practice"</dt>
      <dd>
        "Press a bell to trace it, and a row to go there. Shift-click another row to loop between the two. On an odd number of bells, you'll hear one more keeping the beat at the back."
      </dd>
    </dl>
    <Callings/>
    <h3>"Keys"</h3>
    <shortcuts.Sheet commands={commands.commands}/>
    <p>
      "Undo and Redo work in a field too. But while something there is half typed, their keys "
      "affect only that text."
    </p>
    <footer><button class="primary" on.click={commands.show_guide(false)}>"Close"</button></footer>
  </dialog.Dialog>
}

view Callings() {
  <h3>"Calling by position"</h3>
  <dl class="terms">
    <dt>"Position"</dt>
    <dd>
      "The traced bell's place in the row that ends a call's point, even if the bells stop sooner. "
      "Each call that's rung shows it, on the timeline and in the endings."
    </dd>
    <dt>"Names"</dt>
    <dd>
      "H is last, W last but one (on six bells or more), and M last but two (on seven or more). "
      "For a bob, I is 2nd and B 3rd. For a single, B is 2nd and T 3rd. F is 4th and V 5th. "
      "A single has s in front, as in sH, and a place's number will always do, as in s7. "
      <strong>"Some methods name their positions differently, so numbers are the safe way."</strong>
    </dd>
    <dt>"Typing"</dt>
    <dd>
      "Type the calls under Calling, with spaces or commas between, in any capitals. Each goes to "
      "the next point where it would have that position, and H:2 takes the second. A number straight "
      "before a letter or a bracket repeats it, so “Wrong and three Homes, three times” is "
      <code>"3(W 3H)"</code>
      ". Brackets may nest. Enter replaces all the calls and the length, and Undo puts them back. "
      "If a calling can't be taken whole, you're told why, and nothing changes."
    </dd>
    <dt>"Length"</dt>
    <dd>
      "The piece runs on from the last call until rounds comes up. If that won't be within "
      "{most_leads} leads, it ends with the last call's lead. A final /8 makes it 8 leads instead."
    </dd>
    <dt>"Reading"</dt>
    <dd>
      "The field and the call sheet give any piece's calling, from the bell that you're tracing, "
      "without its faded calls. One part that's repeated is written as "
      <code>"3(W 3H)"</code>
      ", and the sheet has a heading for each part. Within a part, the same word twice or more "
      "running is written once with its count, as in 3H, 2sW or 2H:2. Bobs at a numbered place need "
      "brackets, so three at 7ths are "
      <code>"3(7)"</code>
      ". The sheet's table has a line for each call."
    </dd>
  </dl>
}
