// The bar across the top of the page.
import icons { Icon }
import ../state/commands
import ../state/editor
import ../state/pieces
import ../state/typing
import ./icon_button { IconButton }
import ./piece_menu { PieceMenu }
import ./text_box { TextBox }

pub view Masthead() {
  <header class="masthead">
    <h1><Icon name={icons.bell_ring}/><span class="wide-only">"Call Editor"</span></h1>
    <Title/>
    <div class="end">
      <PieceMenu/>
      <IconButton label="Copy a link" icon={icons.link} on.click={pieces.copy_link()}/>
      <IconButton
        label="Undo"
        icon={icons.undo_2}
        disabled={not editor.can_undo}
        on.click={editor.go_back()}
      />
      <IconButton
        label="Redo"
        icon={icons.redo_2}
        disabled={not editor.can_redo}
        on.click={editor.go_forward()}
      />
      <IconButton
        label="Guide"
        icon={icons.book_open}
        class="wide-only"
        on.click={commands.show_guide(true)}
      />
    </div>
  </header>
}

// Any text will do, so nothing is refused, and what was typed is saved however the field is left.
view Title() {
  live title = editor.piece.title
  live draft = typing.draft(@title)

  fn finish() {
    text = @draft.finish() else return
    editor.change(it => it.title = text.trim())
  }

  task give_way_to_other_edits {
    restart on @title

    @draft.clear()
  }

  // The field still has the focus when the page is closed, reloaded or printed by the keys.
  task finish_with_the_page {
    loop {
      await Window.wait_for(["pagehide", "visibilitychange", "beforeprint"])
      finish()
    }
  }

  <TextBox
    class="title"
    aria-label="Title"
    placeholder="Untitled"
    maxlength="80"
    draft={@draft}
    on.finish={finish()}
  />
}
