// The menu for starting, opening and deleting pieces.
import icons { Icon }
import widgets/menus
import ../rules/library
import ../rules/piece { Piece }
import ../state/editor
import ../state/pieces

pub view PieceMenu() {
  <menus.Menu aria-label="Pieces">
    view label() {
      <Icon name={icons.library}/>
      <span class="wide-only">"Pieces"</span>
    }
    <Choices name="New, in a method" choices={library.courses}/>
    <menus.MenuItem on.click={pieces.open(library.blank_piece())}>
      "New, in my own pattern"
    </menus.MenuItem>
    <Choices name="Examples" choices={library.examples}/>
    if not editor.others.is_empty() { <Choices name="My other pieces" choices={editor.others}/> }
    <hr/>
    <menus.MenuItem on.click={pieces.discard()}>"Delete this piece"</menus.MenuItem>
  </menus.Menu>
}

view Choices(name: Str, choices: [Piece]) {
  <menus.Submenu>
    view label() { {name} }
    for index, piece in choices key index {
      <menus.MenuItem on.click={pieces.open(piece)}>
        {piece.name()}
        " "
        <small>"{piece.method.bells} bells, {piece.leads.with_noun("lead", "leads")}"</small>
      </menus.MenuItem>
    }
  </menus.Submenu>
}
