// The page's title, and the button that ends a run or starts another.
import widgets/dialog
import ./judging
import ./skyline { Skyline }
import ../desk
import ../saves

pub view Masthead() {
  <header class="masthead">
    <Skyline/>
    <h1>"Good Ring or Bad"</h1>
    <p>
      "Muons draw rings on a gamma-ray telescope's camera in Namibia. "
      "Accept the whole, clean ones to learn how much light its mirrors have lost."
    </p>
    if saves.has_latest_save() { <RunButton/> }
  </header>
}

view RunButton() {
  if desk.shown is none {
    <button class="primary" on.click={ask_to_start_over()}>"Start a new run"</button>
  } else {
    <button class.primary={desk.is_good_enough} on.click={ask_to_finish()}>"Finish the run"</button>
  }
}

// Another tab may start a new run while a question is open, so each of these names the run that it
// asked about.
action ask_to_finish() {
  skip if running

  seed = desk.book.seed
  settled = desk.nights.count(night => night.is_settled())
  detail = "You've settled {settled} of {desk.nights.size} nights. "
    + "You'll see what really happened to the mirrors, and can't judge any more of these flashes."
  if await dialog.confirm("Finish this run?", detail: detail, accept: "Finish") {
    desk.finish(seed)
    judging.focus_work()
  }
}

action ask_to_start_over() {
  skip if running

  seed = desk.book.seed
  detail = "You'll get ten new nights, and this run's logbook will be erased."
  if await dialog.confirm("Start a new run?", detail: detail, accept: "Start") {
    desk.start_over(seed)
    judging.focus_work()
  }
}
