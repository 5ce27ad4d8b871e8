import widgets/toasts
import widgets/tooltips
import ./views/masthead { Masthead }
import ./views/office_form { OfficeForm }
import ./views/report { Report }
import ./views/stage { Stage }
import ./views/timeline { Timeline }
import ./views/transport { Transport }

view Page() {
  <div class="app">
    <Masthead/>
    <main class="desk">
      <section class="inspector panel" aria-label="Settings">
        <div class="panel-body"><OfficeForm/></div>
      </section>
      <section class="monitor" aria-label="Monitor"><Stage/><Transport/></section>
      <Report/>
      <Timeline/>
    </main>
    <toasts.ToastList/>
    <tooltips.Tooltips/>
  </div>
}
