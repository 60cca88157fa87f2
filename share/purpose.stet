// What an example is meant to show, and which incomes show it.
import ./bands { Scale }
import ./figures { Income, dollars, max_income }

// Where in its band the income's last dollar should be.
pub table Aim | verb: Str {
  reaches     | "reaches"
  just_enters | "only just enters"
  fills       | "exactly fills"
}

// An income only just enters a band if it has no more than this many dollars in it.
pub const just_entered = 1_000

// The top band is whichever has no limit, however many bands the year has.
pub type Target =
  | first
  | second
  | third
  | fourth
  | fifth
  | sixth
  | seventh
  | eighth
  | ninth
  | tenth
  | eleventh
  | twelfth
  | top

pub data Purpose { aim: Aim = :reaches, target: Target = :third }
  where not (aim is :fills and target is :top), "The top band has no limit, so it can't be filled."

// The incomes from `low` to `high`, with both included.
pub data Incomes { low: Income, high: Income } where low <= high

// As in "third", for band 2.
pub fn ordinal(band: Int) -> Text { Target.all[band].name }

// As in "reaches the third band".
pub fn Purpose.phrase(self) -> Text { "{@aim.verb} the {@target.name} band" }

// The intended band, or none if the year doesn't have that many.
pub fn Purpose.band_in(self, scale: Scale) -> Int? {
  if @target is :top { return scale.top_band() }
  if Int(@target) < scale.band_count() { Int(@target) } else { none }
}

// What it means for an income to illustrate a purpose. Claims use this, and the code doesn't.
pub spec fn Purpose.is_shown_by(self, scale: Scale, income: Int) -> Bool {
  band = position_of(@target, scale) - 1
  scale.holds(band, income) and match @aim {
    :reaches => true
    :just_enters => not scale.holds(band, income - 1_000)
    :fills => not scale.holds(band, income + 1)
  }
}

// Counted from 1. This is spelled out, since the code relies on the order of Target's cases.
spec fn position_of(target: Target, scale: Scale) -> Int {
  match target {
    :first => 1
    :second => 2
    :third => 3
    :fourth => 4
    :fifth => 5
    :sixth => 6
    :seventh => 7
    :eighth => 8
    :ninth => 9
    :tenth => 10
    :eleventh => 11
    :twelfth => 12
    :top => scale.lower.size + 1
  }
}

// The range of incomes that would work, or none if no income would.
pub fn Purpose.incomes(self, scale: Scale) -> Incomes? {
  claim every income: Income {
    @is_shown_by(scale, income) == (result is some(range) and range.low <= income <= range.high)
  }

  band = try @band_in(scale)
  (first, last) = (scale.first_dollar(band), scale.last_dollar(band))
  match @aim {
    :reaches => Incomes { low: first, high: last }
    :just_enters => Incomes { low: first, high: min(last, first + just_entered - 1) }
    :fills if band == scale.top_band() => none
    :fills => Incomes { low: last, high: last }
  }
}

pub fn Purpose.is_met(self, scale: Scale, income: Income) -> Bool {
  claim result == @is_shown_by(scale, income)

  @incomes(scale) is some(range) and range.has(income)
}

// Explains what's wrong with an income for which the purpose isn't met.
pub fn Purpose.why_missed(self, scale: Scale, income: Income) -> Text {
  band = @band_in(scale) else return "This year has no {@target.name} band."
  landing = scale.band_of(income)
  if @aim is :fills and band == scale.top_band() {
    "This year's {@target.name} band has no limit, so it can't be filled."
  } else if landing != band {
    "{dollars(income)} lands in the {ordinal(landing)} band."
  } else if @aim is :fills {
    "{dollars(income)} is {dollars(scale.last_dollar(band) - income)} short of filling it."
  } else {
    "{dollars(income)} goes {dollars(income - scale.first_dollar(band) + 1)} into it."
  }
}

pub fn Incomes.has(self, income: Int) -> Bool { @low <= income <= @high }

pub fn Incomes.phrase(self) -> Text {
  if @low == @high {
    "exactly {dollars(@low)}"
  } else if @high == max_income {
    "{dollars(@low)} or more"
  } else {
    "{dollars(@low)} to {dollars(@high)}"
  }
}

// An income that would work. It's round, and close to the present one so that the story stays
// believable.
pub fn Incomes.suggest(self, present: Income) -> Income {
  claim @low <= result <= @high

  closest = present.clamp(@low, @high)
  for step in [1_000, 100] {
    below = closest - closest % step
    if @has(below) { return below }
    if @has(below + step) { return below + step }
  }

  closest
}
