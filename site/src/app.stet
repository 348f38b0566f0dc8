import router
import widgets/dialog
import widgets/tabs
import widgets/tooltips
import ./views/guide { Guide }
import ./views/history { History }
import ./views/ending { Ending }
import ./views/masthead { Masthead }
import ./desk
import ./flash
import ./logbook
import ./ring
import ./run
import ./saves
import ./sky
import ./truth
import ./views/judging { Judging }
import ./views/progress { Progress }
import ./views/tuning { Tuning }
import ./views/viewer { Viewer }

// Nothing on the page can get at a flash's findings except by giving a verdict on it at the desk.
// A verdict in a spare logbook would do as well, so that's ruled out too.
claim never uses flash.Flash.unseal except [
  logbook.Logbook.judge,
  logbook.Logbook.judge_rest,
  logbook.Logbook.photons_of,
]

claim never uses logbook.Logbook.judge except [desk.judge]
claim never uses logbook.Logbook.judge_rest except [desk.judge_rest]
claim never uses logbook.Logbook.photons_of except [desk.photons_of]

// Nor can it work them out again, by any chain of calls. package.stet has the rest of the seal.
claim never uses sky.cause_of except [flash.observe, flash.example_of]
claim never uses sky.expose except [flash.observe]
claim never uses ring.reading except [flash.observe]
claim never uses ring.photons except [flash.observe]
claim never uses run.mirrors except [flash.observe, truth.revealed]

// It can't finish a spare logbook to see the truth, or begin a run again once it has seen it.
claim never uses logbook.Logbook.finish except [desk.finish]
claim never uses logbook.Logbook.new except [saves.new_run]

// A run is never ended early, judged by limits or erased without a yes.
claim before desk.judge_rest(_, _) { dialog.confirm returned true }
claim before desk.finish(_) { dialog.confirm returned true }
claim before desk.start_over(_) { dialog.confirm returned true }

// Nothing is saved over a run that a crash took, and that the browser has yet to put back.
claim before Storage.set_if_unchanged { saves.has_latest_save returned true }

claim before Storage.set {
  saves.has_latest_save returned true or Storage.get_file returned _
}

table Volume | title: Str {
  guide      | "Field guide"
  logbook    | "Logbook"
  limits     | "Limits"
}

view Page() {
  <div class="page dark" on.keydown={judging.hear_key(event)}>
    <Masthead/>
    <main>
      // An old save isn't shown, since a key that's meant for its flash could land on another.
      if saves.has_latest_save() { <Run/> } else { <p class="empty">"Opening your run…"</p> }
    </main>
    <tooltips.Tooltips/>
    <dialog.ConfirmDialog/>
  </div>
}

view Run() {
  if saves.is_unreadable {
    <p class="alert warning">"Your saved logbook couldn't be read, so this is a new run."</p>
  }
  if saves.is_unsaved { <Unsaved/> }
  <Workbench/>
  <Shelf/>
}

// A reload would undo verdicts whose effects have been seen, so the browser asks first.
view Unsaved() {
  task guard_unsaved {
    await router.ask_before_leaving("Leave, and lose what isn't saved?")
  }

  <p class="alert warning unsaved">
    "Your run isn't being saved. This browser's storage may be full, or another tab may have gone "
    "ahead. If you reload or leave, the run goes back to its last save, and the flashes that you've "
    "judged since come up again. "
    <button on.click={saves.save_again()}>"Try to save again"</button>
  </p>
}

view Workbench() {
  <div class="workbench" class.over={desk.shown is none}>
    if desk.shown is some(shown) {
      <section class="panel camera" aria-label="Camera">
        <Viewer key={(shown.seed, shown.id)} flash={shown}/>
      </section>
      <section class="panel" aria-label="Verdict"><Judging flash={shown}/></section>
    } else {
      <section class="panel" aria-label="Results"><Ending/></section>
    }
    <section class="panel" aria-label="Chart"><Progress/></section>
  </div>
}

view Shelf() {
  var open = Volume.guide

  // The camera may be out of sight from here, so a key that's typed here mustn't judge its flash.
  <section
    class="panel shelf"
    aria-label="Field guide, logbook and limits"
    on.keydown={event.stop_propagation()}
  >
    <tabs.Tabs
      id="shelf"
      aria-label="Reference"
      items={Volume.all}
      selected={@open}
      on.select={@open = value}
    >
      view label(volume) { {volume.title} }
    </tabs.Tabs>
    <tabs.Panel id="shelf">
      match @open {
        :guide => <Guide/>
        :logbook => <History key={desk.book.seed}/>
        :limits => <Tuning key={desk.book.seed}/>
      }
    </tabs.Panel>
  </section>
}
