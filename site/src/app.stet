import widgets/dialog
import widgets/tooltips
import ./views/history { History }
import ./views/ending { Ending }
import ./views/masthead { Masthead }
import ./desk
import ./flash
import ./logbook
import ./views/judging { Judging }
import ./views/progress { Progress }
import ./views/viewer { Viewer }

// Nothing on the page can get at a flash's reading except by recording a verdict on it.
claim never uses flash.Flash.unseal except [logbook.Logbook.judge]

// A run is never ended early or erased without a yes.
claim before desk.finish(_) { dialog.confirm returned true }
claim before desk.start_over(_) { dialog.confirm returned true }

view Page() {
  <div class="page dark">
    <Masthead/>
    <main>
      <Workbench/>
      <section class="panel" aria-label="Logbook">
        <h2>"Logbook"</h2>
        <History key={desk.book.seed}/>
      </section>
    </main>
    <tooltips.Tooltips/>
    <dialog.ConfirmDialog/>
  </div>
}

view Workbench() {
  <div class="workbench" class.over={desk.shown is none}>
    if desk.shown is some(shown) {
      <section class="panel camera" aria-label="Camera">
        <Viewer key={(shown.seed, shown.id)} flash={shown}/>
      </section>
      <section class="panel" aria-label="Verdict"><Judging flash={shown}/></section>
    } else {
      <section class="panel" aria-label="Results"><Ending/></section>
    }
    <section class="panel" aria-label="Chart"><Progress/></section>
  </div>
}
