// An editor for the calls in a piece of change ringing.
import widgets/toasts
import widgets/tooltips
import ./state/commands
import ./state/editor
import ./state/focus
import ./state/pointer
import ./state/practice
import ./state/preview
import ./state/speaker { Speaker, WebAudio }
import ./views/calling_field { CallingField }
import ./views/guide { Guide }
import ./views/loop_bar { LoopBar }
import ./views/masthead { Masthead }
import ./views/overview { Overview }
import ./views/side_panel { SidePanel }
import ./views/timeline { Timeline }
import ./views/toolbar { Toolbar }
import ./views/transport { Transport }
import ./views/tray { CallInHand }
import ./views/verdict { Verdict }

with Speaker = WebAudio {}

view Page() {
  <div
    class="app"
    on.keydown={commands.press(event)}
    on.pointermove={pointer.note_move(event)}
    on.mousedown={focus.begin_press(event)}
    on.mouseup={focus.end_press()}
  >
    <Masthead/>
    <main>
      if editor.is_save_unreadable {
        <p class="alert warning">"Your saved pieces couldn't be read, so this is an example."</p>
      }
      <Verdict ringing={preview.shown} is_preview={preview.is_on}/>
      <Overview/>
      if practice.span is some(span) { <LoopBar span={span}/> }
      <Toolbar/>
      <Timeline/>
      <CallingField/>
      <Transport/>
    </main>
    <SidePanel/>
    <CallInHand/>
    if commands.is_guide_open { <Guide/> }
    <toasts.ToastList/>
    <tooltips.Tooltips/>
  </div>
}
