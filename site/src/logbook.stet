// The student's verdicts on one run. Everything on the chart is worked out from these.
import json { Json }
import ./estimate { Estimate }
import ./flash { Flash }
import ./limits { Limits }
import ./quality { Figures, Percent }
import ./ring { Permille, Photons }
import ./run { FlashId, Night, Seed }
import ./sky { Cause }

// Limits may judge the rest once this many flashes have been judged.
pub const fewest_verdicts = 20

pub type Verdict = accepted | rejected
pub Verdict is Json

// A verdict as it's saved. Its figures are private, since those from an earlier version may not be
// what the flash shows now. To show them, use judged.stet.
pub type Entry {
  pub readonly id: FlashId,
  pub readonly verdict: Verdict,
  // These repeat two of the figures, and nothing reads them. They're written because an earlier
  // version can't open a verdict without them.
  legacy_completeness: Percent,
  legacy_stray_light: Percent,
  pub readonly reading: Permille,
  pub readonly cause: Cause,
  // Keeping these spares the logbook and the trial from making the flash again.
  figures: Figures? = none,
  edition: Int = 0,
  // The limits that gave the verdict. It's none for one that was given by hand.
  pub readonly by_limits: Limits? = none,
}

pub Entry is Json {
  legacy_completeness as "completeness"
  legacy_stray_light as "stray_light"
  reading as "efficiency"
}

// This is none unless they were saved under today's rules.
pub fn Entry.saved_figures(self) -> Figures? {
  if @edition == quality.edition { @figures } else { none }
}

pub fn Entry.is_good_call(self) -> Bool { (@verdict == :accepted) == (@cause == :whole) }

pub type Logbook {
  pub readonly seed: Seed,
  pub readonly entries: List<Entry> = [],
  pub readonly is_finished: Bool = false,
}
  // No flash is in the logbook twice.
  // allow(slow-guard): A run has only 200 flashes.
  claim every later in 0..@entries.size {
    every earlier in 0..later { @entries[earlier].id != @entries[later].id }
  }
  // A verdict is final, so nobody can change one after seeing its effect.
  claim every method {
    old @entries.size <= @entries.size and @entries[..old @entries.size] == old @entries
  }
  // A finished run has shown its truth, so it stays finished and takes no more verdicts.
  claim every method {
    if old @is_finished { identical(self, old self) }
  }
  // The verdicts stay with the run that they were given on.
  claim every method { @seed == old @seed }

pub Logbook is Json

pub fn Logbook.new(seed: Seed) -> Logbook {
  claim result.seed == seed and result.entries.is_empty() and not result.is_finished

  Logbook { seed }
}

pub fn Logbook.has_judged(self, id: FlashId) -> Bool {
  claim result
    == any entry in @entries { entry.id.night == id.night and entry.id.number == id.number }

  @entries.any(entry => entry.id == id)
}

// Records a verdict, and unseals the flash's reading with it. This returns false if the flash has a
// verdict already, if it's from another run, or if this run is finished.
pub fn Logbook.judge(edit self, flash: Flash, verdict: Verdict) -> Bool {
  claim result == (flash.seed == @seed and not @is_finished and not old @has_judged(flash.id))
  claim if not result { identical(self, old self) }
  claim @is_finished == old @is_finished
  claim if result {
    @entries.size == old @entries.size + 1
      and @entries.last() is some(entry)
      and entry.id == flash.id
      and entry.verdict == verdict
      and records(entry, flash)
      and entry.by_limits is none
  }

  // An accepted ring adds one reading to its own night. Nothing else changes any night's readings.
  claim every night: Night {
    spec is_added = result and verdict == :accepted and night == flash.id.night
    @readings(night) == old @readings(night) + if is_added { [flash.unseal().reading] } else { [] }
  }

  if flash.seed != @seed or @is_finished or @has_judged(flash.id) { return false }
  @entries.push(entry_for(flash, verdict, none))
  true
}

// Whether an entry has this flash's own figures and findings.
spec fn records(entry: Entry, flash: Flash) -> Bool {
  entry.saved_figures() == flash.figures
    and entry.legacy_completeness == flash.figures.completeness
    and entry.legacy_stray_light == flash.figures.stray_light
    and (entry.reading, entry.cause) == (flash.unseal().reading, flash.unseal().cause)
}

fn entry_for(flash: Flash, verdict: Verdict, by_limits: Limits?) -> Entry {
  findings = flash.unseal()
  Entry {
    id: flash.id,
    verdict,
    legacy_completeness: flash.figures.completeness,
    legacy_stray_light: flash.figures.stray_light,
    reading: findings.reading,
    cause: findings.cause,
    figures: flash.figures,
    edition: quality.edition,
    by_limits,
  }
}

// A flash's photons give its reading away, so they're sealed until it has a verdict in this run.
pub fn Logbook.photons_of(self, flash: Flash) -> Photons? {
  claim (result is not none) == (flash.seed == @seed and @entries.any(it => it.id == flash.id))
  claim if result is some(photons) { photons == flash.unseal().photons }

  if flash.seed == @seed and @has_judged(flash.id) { flash.unseal().photons } else { none }
}

// The flashes that have no verdict.
pub fn Logbook.rest(self) -> List<FlashId> {
  claim every id: FlashId { result.has(id) == not @has_judged(id) }
  claim run.is_in_order(result)

  run.flashes().filter(id => not @has_judged(id))
}

pub fn Logbook.can_judge_rest(self) -> Bool {
  claim result
    == (@entries.size >= 20 and not @is_finished and any id: FlashId { not @has_judged(id) })

  @entries.size >= fewest_verdicts and not @is_finished and not @rest().is_empty()
}

// Accepts each unjudged flash that passes, and rejects the others. This returns false if too few
// have been judged, or if the run is over.
pub fn Logbook.judge_rest(edit self, chosen: Limits) -> Bool {
  claim result == old @can_judge_rest()
  claim if not result { identical(self, old self) }
  claim if result {
    @entries[old @entries.size..].map(it => it.id) == old @rest()
  }

  claim if result {
    every id: FlashId { @has_judged(id) }
  }

  // Each is judged by these limits and its own figures, and is logged with its own findings.
  claim every entry in @entries[old @entries.size..] {
    spec seen = flash.observe(@seed, entry.id)
    entry.by_limits == chosen
      and (entry.verdict == :accepted) == chosen.passes(seen.figures)
      and records(entry, seen)
  }

  if not @can_judge_rest() { return false }
  verdicts = @rest().map(id => judged_by(chosen, flash.observe(@seed, id)))
  @entries.append(verdicts)
  true
}

fn judged_by(chosen: Limits, flash: Flash) -> Entry {
  verdict = if chosen.passes(flash.figures) { Verdict.accepted } else { :rejected }
  entry_for(flash, verdict, chosen)
}

pub fn Logbook.finish(edit self) {
  claim @is_finished and @entries == old @entries

  @is_finished = true
}

// What the night's accepted rings read.
pub fn Logbook.readings(self, night: Night) -> List<Permille> {
  claim result == counted(@entries, night)

  accepted_readings(@entries, night)
}

// The readings that ought to count toward a night. The claims use this and not `accepted_readings`,
// so that a slip there can't change them too.
pub spec fn counted(entries: [Entry], night: Night) -> [Permille] {
  entries.filter(it => it.id.night == night and it.verdict == :accepted).map(it => it.reading)
}

fn accepted_readings(entries: [Entry], night: Night) -> List<Permille> {
  entries.filter(it => it.id.night == night and it.verdict == :accepted).map(it => it.reading)
}

pub fn Logbook.estimate(self, night: Night) -> Estimate? {
  spec rings = @entries.filter(it => it.id.night == night and it.verdict == :accepted)
  claim result == estimate.from_readings(counted(@entries, night))
  claim (result is none) == (rings.size < 3)
  claim if result is some(found) {
    2 * (found.mean * rings.size - rings.sum(it => it.reading)).abs() <= rings.size
  }

  estimate.from_readings(@readings(night))
}

// What a verdict did to its night when it was given. `rings` is how many were accepted by then.
pub data Effect { entry: Entry, rings: Int, before: Estimate?, after: Estimate? }

pub fn Logbook.effect_of(self, id: FlashId) -> Effect? {
  claim (result is none) == not @has_judged(id)
  claim if result is some(effect) { effect.entry.id == id }

  // It's the night just before the verdict and just after, so later verdicts make no difference.
  claim every index, entry in @entries {
    if entry.id == id and result is some(effect) {
      effect.entry == entry
        and effect.rings == counted(@entries[..index + 1], id.night).size
        and effect.before == estimate.from_readings(counted(@entries[..index], id.night))
        and effect.after == estimate.from_readings(counted(@entries[..index + 1], id.night))
    }
  }

  // An effect never shows an estimate from too few rings, or a rejected ring moving its night.
  claim if result is some(effect) {
    spec is_accepted = effect.entry.verdict == :accepted
    (effect.after is none) == (effect.rings < 3)
      and if is_accepted {
        (effect.before is none) == (effect.rings <= 3)
      } else {
        effect.before == effect.after
      }
  }

  at = try @entries.find_where(entry => entry.id == id)
  readings = accepted_readings(@entries[..at + 1], id.night)
  Effect {
    entry: @entries[at],
    rings: readings.size,
    before: estimate.from_readings(accepted_readings(@entries[..at], id.night)),
    after: estimate.from_readings(readings),
  }
}
