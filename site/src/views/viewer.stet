// The camera's picture, with buttons that show each stage of the analysis.
import ../desk
import ../flash { Flash }
import ../wording
import ./picture { Picture, Stage }

// Give this a key for each flash, so that each one develops from its raw image.
pub view Viewer(flash: Flash) {
  var stage = Stage.raw
  var has_chosen = false

  task develop {
    run while not @has_chosen

    await sleep(400ms)
    @stage = :cleaned
    await sleep(300ms)
    @stage = :fitted
  }

  fn choose(chosen: Stage) {
    @has_chosen = true
    @stage = chosen
  }

  <div class="viewer">
    <header>
      <hgroup>
        <h2>{wording.flash_name(flash.id)}</h2>
        <p>{wording.ring_line(flash.circle, desk.photons_of(flash))}</p>
      </hgroup>
      <div class="segmented" role="group" aria-label="Stage of the analysis">
        for choice in Stage.all {
          <button aria-pressed={choice == @stage} on.click={choose(choice)}>{choice.label}</button>
        }
      </div>
    </header>
    <div class="frame"><Picture flash={flash} stage={@stage}/></div>
    <ul class="key" aria-label="Key to the picture">
      <li class="on-ring">"Ring light"</li>
      <li class="stray">"Stray light"</li>
      <li class="gap">"Gap in the ring"</li>
      <li class="dead">"Dead pixel (missing, not dark)"</li>
    </ul>
  </div>
}
