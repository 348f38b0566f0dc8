import test_tabs { css }
import ../run
import ../visits { open_with, text_of }

test "the guide opens first, and says to accept only the whole ring" with test_tabs {
  tab = open_with([])
  expect tab.count(css(".examples .picture")) == 6
  expect tab.texts(css(".examples h3"))[0] == "Whole ring"
  expect text_of(tab, ".examples .badge") == "Accept | Reject | Reject | Reject | Reject | Reject"
}

test "the guide explains the limits" with test_tabs {
  expect open_with([])
    .has_text(css(".background"), "After 20 verdicts your limits can judge the rest")
}

test "the guide explains a ring's photons" with test_tabs {
  why = open_with([]).texts(css(".background section"))[0]
  expect why.starts_with("Why rings?") and why.contains("caught divided by due is its reading")
}

test "words that say which way a kind of flash errs allow for every flash of that kind" {
  set_time_limit(120s)
  for seed in u32(1)..=20 {
    for id in run.flashes() {
      findings = flash.observe(seed, id).unseal()
      is_dim = findings.reading < run.mirrors(seed).efficiency(id.night)
      for words in [wording.cause_story(findings.cause), signs(findings.cause)] {
        if words.contains("too dim") or words.contains("too bright") {
          expect words.contains(if is_dim { "too dim" } else { "too bright" })
        }
      }
    }
  }
}
