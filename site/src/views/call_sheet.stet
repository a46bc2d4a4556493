// The calls as a sheet to print. On paper, this is all that shows.
import icons { Icon }
import extra/data_table
import ../rules/cues { cues_of }
import ../rules/library
import ../rules/method { Call, Method }
import ../rules/notation { write_places }
import ../rules/ringing { Ringing }
import ../state/editor
import ../state/player
import ../state/positions

pub view CallSheet() {
  live ringing = editor.actual
  live method = @ringing.piece.method

  <section class="call-sheet" aria-label="Call sheet" style.--bells="{@method.bells}">
    <header>
      <h3>{@ringing.piece.name()}</h3>
      <button class="small" on.click={Window.print()}><Icon name={icons.printer}/>"Print"</button>
    </header>
    <p id="summary">
      "{library.name_of(@method)}, on {@method.bells} bells. "
      "{@ringing.changes().with_noun("change", "changes")}."
    </p>
    <strong id="standing" class.approved={@ringing.is_approved()}>{standing(@ringing)}</strong>
    <p id="calling">
      "Calling from bell {player.bell}: "
      if positions.shorthand.is_empty() { "no calls" } else { <b>{positions.shorthand}</b> }
    </p>
    <Cues ringing={@ringing}/>
    if @ringing.comes_home() {
      <p id="finish">"Call “That's all” as the bells come home, at row {@ringing.changes()}."</p>
    }
    <dl>
      <dt>"Plain"</dt>
      <dd>{write_places(@method.changes(none), @method.bells)}</dd>
      for call in Call.all {
        if not @method.has_point_for(call) { continue }
        <dt>{call.label}</dt>
        <dd>{alterations(@method, call)}</dd>
      }
    </dl>
  </section>
}

view Cues(ringing: Ringing) {
  live cues = cues_of(ringing, player.bell)
  live words = positions.calling.words.map(word => word.text(ringing.piece.method.bells))
  live parts = positions.calling.parts()
  live part_size = @words.size / @parts
  live columns = [
    data_table.column("lead", "Lead", sortable: false),
    data_table.column("call", "Call", sortable: false),
    data_table.column("position", "Position", sortable: false, has_data: false),
    data_table.column("cue_row", "Say it in row", sortable: false),
    data_table.column("new_row", "Brings up", sortable: false),
    data_table.column("place", "Bell {player.bell}'s place", sortable: false),
  ]
  live table =
    data_table.table(@cues, cue => "{cue.lead} {cue.cue_number}", @columns, is_paged: false)

  <data_table.Table
    table={@table}
    label="Calls"
    empty="There are no calls in this piece."
    cards={false}
  >
    // The table would draw only the rows in view, and a printout needs them all.
    view body() {
      for index in 0..@cues.size {
        row = @table.row_at(index) else continue
        if @parts > 1 and index % @part_size == 0 {
          <tr class="part">
            <th colspan={@columns.size}><h4>"Part {index / @part_size + 1}"</h4></th>
          </tr>
        }
        <data_table.TableRow table={@table} index={index} row={row}>
          view cell(cue, field) {
            match field {
              "lead" => "{cue.lead}"
              "call" => <b>{cue.call}</b>
              "position" => <b>{@words[index]}</b>
              "cue_row" => <span class="figures">
                <small>"{cue.cue_number} "</small>{cue.cue_row}
              </span>
              "new_row" => <span class="figures">{cue.new_row}</span>
              else => "{cue.place}"
            }
          }
        </data_table.TableRow>
      }
    }
  </data_table.Table>
}

// A sheet goes where the page doesn't, so it has to say for itself whether it can be trusted.
fn standing(ringing: Ringing) -> Text {
  if ringing.is_approved() { return "Approved: it comes home, and no row repeats." }
  var faults = List<Text>()
  if not ringing.repeats.is_empty() {
    faults.push(ringing.repeats.size.with_noun("row repeats", "rows repeat"))
  }

  if not ringing.comes_home() { faults.push("it doesn't come home") }
  "Not approved: {faults.join(", and ")}."
}

fn alterations(method: Method, call: Call) -> Text {
  var found = List<Text>()
  for index, step in method.steps {
    if step.is_altered_by(call) {
      found.push("{write_places([step.rung_with(call)], method.bells)} at change {index + 1}")
    }
  }

  found.join(", ")
}
