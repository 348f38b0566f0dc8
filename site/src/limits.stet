// The limits that the student sets on a flash's figures.
import json { Json }
import ./quality { Figures, Percent }

// A limit on the tallest bar, in tenths.
pub type BarLimit = Int where 10 <= it <= 99

pub data Limits {
  least_completeness: Percent,
  most_stray_light: Percent,
  tallest_bar: BarLimit,
  leaves_out_question_marks: Bool,
}

pub Limits is Json { leaves_out_question_marks as "leaves_out_doubtful" }

pub const starting = Limits {
  least_completeness: 90,
  most_stray_light: 5,
  tallest_bar: 30,
  leaves_out_question_marks: true,
}

pub fn Limits.passes(self, figures: Figures) -> Bool {
  // A flash fails only by going past a limit, so equal passes, and so does having no solid bar.
  claim (not result)
    == (figures.completeness < @least_completeness
      or figures.stray_light > @most_stray_light
      or (figures.tallest_bar is some(bar) and bar > @tallest_bar)
      or (figures.has_question_mark and @leaves_out_question_marks))

  figures.completeness >= @least_completeness
    and figures.stray_light <= @most_stray_light
    and (figures.tallest_bar else 0) <= @tallest_bar
    and not (@leaves_out_question_marks and figures.has_question_mark)
}

// Someone who tightens a limit to keep out a bad ring never lets another in by it.
pub proof fn tightening_lets_nothing_in(loose: Limits, tight: Limits, figures: Figures) {
  require tight.least_completeness >= loose.least_completeness
  require tight.most_stray_light <= loose.most_stray_light, tight.tallest_bar <= loose.tallest_bar
  require tight.leaves_out_question_marks or not loose.leaves_out_question_marks
  claim if tight.passes(figures) { loose.passes(figures) }
}

// The three limits that are typed.
pub type Limit = completeness | stray_light | tallest_bar

type Tenths = Decimal(1)

// Returns false if what was typed isn't a value that this limit can have.
pub fn Limits.set(edit self, limit: Limit, typed: Str) -> Bool {
  claim result
    == (Tenths.read(typed) is some(number)
      and if limit == :tallest_bar {
        10 <= number.units <= 99
      } else {
        0 <= number.units <= 1000 and number.units % 10 == 0
      })

  // The last good value stands, and a good one changes only its own limit.
  claim if not result { self == old self }
  claim if result and Tenths.read(typed) is some(number) {
    match limit {
      :completeness => 10 * @least_completeness == number.units
        and self == Limits { ..old self, least_completeness: @least_completeness }
      :stray_light => 10 * @most_stray_light == number.units
        and self == Limits { ..old self, most_stray_light: @most_stray_light }
      :tallest_bar => @tallest_bar == number.units
        and self == Limits { ..old self, tallest_bar: @tallest_bar }
    }
  }

  tenths = Tenths.read(typed)?.units else return false
  match limit {
    :completeness => @least_completeness = whole_percent(tenths) else return false
    :stray_light => @most_stray_light = whole_percent(tenths) else return false
    :tallest_bar => @tallest_bar = BarLimit.of(tenths) else return false
  }

  true
}

fn whole_percent(tenths: Int) -> Percent? {
  if tenths % 10 == 0 { Percent.of(tenths / 10) } else { none }
}
