// The editor for the method: which places swap at each change, plain and under each call.
import icons { Icon }
import ../rules/change { BellCount, Change, fewest_bells, most_bells }
import ../rules/library
import ../rules/method { Call, longest_lead }
import ../rules/notation
import ../rules/reshaping
import ../rules/row { Row }
import ../state/editor
import ../state/pattern_editor { press, reshape }
import ./checked_field { CheckedField }
import ./swaps { Swaps }

const versions: List<Call?> = [none, :bob, :single]

live method = editor.piece.method

pub view Pattern() {
  var version: Call? = none
  live changes = @method.changes(@version)

  <section aria-label="Pattern" class.many-bells={@method.bells > 8}>
    <header>
      <h3>{library.name_of(@method)}</h3>
      <BellPicker/>
    </header>
    <div class="segmented" role="group" aria-label="Version of the lead">
      for choice in versions key choice {
        <button aria-pressed={@version == choice} on.click={@version = choice}>
          if choice is some(call) { "With a {call.name}" } else { "Plain lead" }
        </button>
      }
    </div>
    <p>
      if @version is some(call) {
        "Set what a {call.name} rings instead. It's allowed wherever that differs from the plain lead."
      } else {
        "Press between two places to swap them, or type the pairs."
      }
    </p>
    <div class="places" aria-hidden="true">
      for place in 1..=@method.bells { <span>"{place}"</span> }
    </div>
    <ol key={@version}>
      for index, row in rows_before(@changes, @method.bells) key index {
        <StepLine index={index} version={@version} row={row} change={@changes[index]}/>
      }
    </ol>
    <button
      class="small"
      disabled={@changes.size == longest_lead}
      on.click={reshape(reshaping.with_step_added(@method))}
    >
      <Icon name={icons.plus}/>
      "Add a change"
    </button>
    <PlaceNotation/>
  </section>
}

// The row that each change starts from, which tells the diagram which bell is on each line.
fn rows_before(changes: [Change], bells: BellCount) -> List<Row> {
  var rows: List<Row> = [Row.rounds(bells)]
  for index in 1..changes.size { rows.push(rows[index - 1].after(changes[index - 1])) }

  rows
}

view BellPicker() {
  <select
    aria-label="Bells"
    value={Int(@method.bells)}
    on.change={reshape(reshaping.with_bells(@method, value))}
  >
    for bells in fewest_bells..=most_bells { <option value="{bells}">"{bells} bells"</option> }
  </select>
}

view StepLine(index: Int, version: Call?, row: Row, change: Change) {
  live altered_by = Call.all.filter(call => @method.steps.get(index)?.is_altered_by(call) == true)

  fn set(edited: Change) {
    reshape(reshaping.with_change(@method, index, version, edited))
  }

  <li class.altered={version is some(call) and @altered_by.has(call)} data-call={version}>
    <span class="step">
      "{index + 1}"
      for call in @altered_by key call {
        <i data-call={call} title="A {call.name} alters this change"></i>
      }
    </span>
    <Swaps
      number={index + 1}
      row={row}
      change={change}
      on.toggle={press(index, version, change.toggled(@method.bells, value))}
    />
    <CheckedField
      label="Pairs of change {index + 1}"
      text={notation.write_pairs(change)}
      problem_with={text => pairs_problem(text, row.bells.size)}
      on.enter={set(notation.read_pairs(value, @method.bells))}
    />
    <button
      class="plain remove"
      aria-label="Remove change {index + 1}"
      disabled={@method.steps.size == 1}
      on.click={reshape(reshaping.without_step(@method, index))}
    >
      <Icon name={icons.x}/>
    </button>
  </li>
}

fn pairs_problem(text: Str, bells: BellCount) -> Text? {
  _ = notation.read_pairs(text, bells) catch mistake { return mistake.message }
  none
}

view PlaceNotation() {
  <div class="notation">
    <p>"The plain lead in place notation, as ringers' books give it:"</p>
    <CheckedField
      label="Place notation"
      text={notation.write_places(@method.changes(none), @method.bells)}
      problem_with={text => places_problem(text, @method.bells)}
      on.enter={reshape(
        reshaping.with_plain_lead(@method, notation.read_places(value, @method.bells))
      )}
    />
  </div>
}

fn places_problem(text: Str, bells: BellCount) -> Text? {
  changes = notation.read_places(text, bells) catch mistake { return mistake.message }
  if changes.size > longest_lead { "A lead has {longest_lead} changes at most." } else { none }
}
