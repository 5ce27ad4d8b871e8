import widgets/tooltips
import ./views/report { Report }
import ./views/stage { Stage }
import ./views/timeline { Timeline }
import ./views/transport { Transport }

view Page() {
  <div class="app">
    <header class="masthead"><h1>"Time for the " <small>"Small Print"</small></h1></header>
    <main class="desk">
      <section class="monitor" aria-label="Monitor"><Stage/><Transport/></section>
      <Report/>
      <Timeline/>
    </main>
    <tooltips.Tooltips/>
  </div>
}
