// The bar across the top of the page.
import icons { Icon }
import ../state/editor
import ../state/pieces
import ./piece_menu { PieceMenu }

pub view Masthead() {
  <header class="masthead">
    <h1><Icon name={icons.bell_ring}/><span class="wide-only">"Call Editor"</span></h1>
    <input
      class="title"
      aria-label="Title"
      placeholder="Untitled"
      maxlength="80"
      value={editor.piece.title}
      on.change={editor.change(it => it.title = value.trim())}
    />
    <div class="end">
      <PieceMenu/>
      <button class="ghost icon" aria-label="Copy a link" on.click={pieces.copy_link()}>
        <Icon name={icons.link}/>
      </button>
      <button
        class="ghost icon"
        aria-label="Undo"
        disabled={not editor.can_undo}
        on.click={editor.go_back()}
      >
        <Icon name={icons.undo_2}/>
      </button>
      <button
        class="ghost icon"
        aria-label="Redo"
        disabled={not editor.can_redo}
        on.click={editor.go_forward()}
      >
        <Icon name={icons.redo_2}/>
      </button>
    </div>
  </header>
}
