import widgets/toasts
import widgets/tooltips
import ./commands
import ./gestures
import ./views/footage_view { FootageRow }
import ./views/inspector { Inspector }
import ./views/ledger { Ledger }
import ./views/masthead { Masthead }
import ./views/report { Report }
import ./views/stage { Stage }
import ./views/timeline { Timeline }
import ./views/transport { Transport }

view Page() {
  <div
    class="app"
    on.keydown={commands.press(event)}
    on.touchmove={if gestures.is_dragging { event.prevent_default() }}
  >
    <Masthead/>
    <main class="desk">
      <Inspector/>
      <section class="monitor" aria-label="Monitor"><Stage/><Transport/><FootageRow/></section>
      <Report/>
      <Timeline/>
      <Ledger/>
    </main>
    <toasts.ToastList/>
    <tooltips.Tooltips/>
  </div>
}
