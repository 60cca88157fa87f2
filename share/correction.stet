// What visitors are told when a published year changes.
import time
import ./figures { Income }
import ./wording { Title, Version }

pub type Reason = Text
  where not it.is_blank() and it.char_count() <= 300, "Give a reason, of up to 300 characters."

pub type Change = added | changed | removed

// The title is the one that visitors read after the change, or before a removal.
pub data Amendment { number: Int, title: Title, change: Change, reason: Reason }

// A year gains its comparison when the year before is published, and loses it when that's
// withdrawn.
pub type What = reissued | amended(Amendment) | comparison_added | comparison_removed

// A correction as it's printed. The date is New Zealand's.
pub data Note { date: time.Date, what: What }

// What a change to an example does to a published year.
pub type Effect = shown(Income) | removed

// A writer's answer to the question before a correction. `told` has the years that it named.
pub data Notice { told: Map<Int, Effect>, reason: Reason }

// `was` and `now` are what visitors read of the example in one year. This is none if they're alike.
pub fn effect_of(was: Version?, now: Version?) -> Effect? {
  if was == now { return none }
  if now is some(version) { :shown(version.income) } else { :removed }
}
