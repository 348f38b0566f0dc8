// The dialog that shows a judged flash again, with the effect that its verdict had.
import widgets/dialog
import ../desk
import ../flash
import ../run { FlashId }
import ../wording
import ./measures { Measures }
import ./outcome { Outcome }
import ./picture { Picture }

pub view Review(id: FlashId, on.close) {
  effect = desk.book.effect_of(id) else return
  seen = flash.observe(desk.book.seed, id)
  judge = if effect.entry.by_limits is none { "you" } else { "your limits" }

  <dialog.Dialog class="review" aria-label={wording.flash_name(id)} on.close={on.close()}>
    <header>
      <hgroup>
        <h2>{wording.flash_name(id)}</h2>
        <p>{wording.ring_line(seen.circle, desk.photons_of(seen))}</p>
      </hgroup>
      <button on.click={on.close()}>"Close"</button>
    </header>
    <div class="review-body">
      <div class="review-picture"><Picture flash={seen}/></div>
      <div class="stack">
        <Measures flash={seen}/>
        <h3>"Its effect, as things stood when {judge} judged it"</h3>
        <div><Outcome effect={effect}/></div>
      </div>
    </div>
  </dialog.Dialog>
}
