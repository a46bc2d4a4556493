// An editor for the calls in a piece of change ringing.
import widgets/toasts
import ./state/editor
import ./views/masthead { Masthead }
import ./views/timeline { Timeline }
import ./views/toolbar { Toolbar }
import ./views/verdict { Verdict }

view Page() {
  <div class="app">
    <Masthead/>
    <main>
      <Verdict ringing={editor.shown}/>
      <Toolbar/>
      <Timeline/>
    </main>
    <toasts.ToastList/>
  </div>
}
