// An editor for the calls in a piece of change ringing.
import icons { Icon }
import ./state/editor
import ./views/timeline { Timeline }
import ./views/verdict { Verdict }

view Page() {
  <div class="app">
    <header class="masthead">
      <h1><Icon name={icons.bell_ring}/>"Call Editor"</h1>
    </header>
    <main>
      <Verdict ringing={editor.shown}/>
      <Timeline/>
    </main>
  </div>
}
