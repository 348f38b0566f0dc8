import widgets/tooltips
import ./desk
import ./flash
import ./logbook
import ./views/judging { Judging }
import ./views/progress { Progress }
import ./views/viewer { Viewer }

// Nothing on the page can get at a flash's reading except by recording a verdict on it.
claim never uses flash.Flash.unseal except [logbook.Logbook.judge]

view Page() {
  <main class="page dark">
    <h1>"Good Ring or Bad"</h1>
    <div class="workbench">
      if desk.shown is some(shown) {
        <section class="panel camera" aria-label="Camera">
          <Viewer key={(shown.seed, shown.id)} flash={shown}/>
        </section>
        <section class="panel" aria-label="Verdict"><Judging flash={shown}/></section>
        <section class="panel" aria-label="Chart"><Progress/></section>
      }
    </div>
    <tooltips.Tooltips/>
  </main>
}
