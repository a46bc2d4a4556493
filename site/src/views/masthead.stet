// The bar across the top of the page.
import icons { Icon }
import ../state/editor

pub view Masthead() {
  <header class="masthead">
    <h1><Icon name={icons.bell_ring}/><span class="wide-only">"Call Editor"</span></h1>
    <div class="end">
      <button
        class="ghost icon"
        aria-label="Undo"
        disabled={not editor.can_undo}
        on.click={editor.go_back()}
      >
        <Icon name={icons.undo_2}/>
      </button>
      <button
        class="ghost icon"
        aria-label="Redo"
        disabled={not editor.can_redo}
        on.click={editor.go_forward()}
      >
        <Icon name={icons.redo_2}/>
      </button>
    </div>
  </header>
}
