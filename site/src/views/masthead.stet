// The bar across the top of the page.
import icons { Icon }
import ../state/commands
import ../state/editor
import ../state/pieces
import ../state/typing
import ./icon_button { IconButton }
import ./piece_menu { PieceMenu }

pub view Masthead() {
  <header class="masthead">
    <h1><Icon name={icons.bell_ring}/><span class="wide-only">"Call Editor"</span></h1>
    <Title/>
    <div class="end">
      <PieceMenu/>
      <IconButton label="Copy a link" icon={icons.link} on.click={pieces.copy_link()}/>
      <IconButton
        label="Undo"
        icon={icons.undo_2}
        disabled={not editor.can_undo}
        on.click={editor.go_back()}
      />
      <IconButton
        label="Redo"
        icon={icons.redo_2}
        disabled={not editor.can_redo}
        on.click={editor.go_forward()}
      />
      <IconButton
        label="Guide"
        icon={icons.book_open}
        class="wide-only"
        on.click={commands.show_guide(true)}
      />
    </div>
  </header>
}

view Title() {
  live title = editor.piece.title
  live draft = typing.draft(@title)

  fn finish() {
    text = @draft.finish() else return
    editor.change(it => it.title = text.trim())
  }

  task give_way_to_other_edits {
    restart on @title

    @draft.clear()
  }

  // The field still has the focus when the page is closed, reloaded or printed by the keys.
  task finish_with_the_page {
    loop {
      await Window.wait_for(["pagehide", "visibilitychange", "beforeprint"])
      finish()
    }
  }

  <input
    class="title"
    aria-label="Title"
    placeholder="Untitled"
    maxlength="80"
    value={@draft.shown}
    data-half-typed={@draft.is_half_typed}
    on.beforeinput={@draft.limit_browser_undo(event.handle)}
    on.input={@draft.set(value)}
    on.keydown={@draft.route_undo_keys(event)}
    on.change={finish()}
    on.blur={finish()}
  />
}
