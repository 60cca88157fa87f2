// The corrections that each year has had since it was first published.
import calls
import time
import tzdata
import server/backend { Tx, User }
import server/private_rows { Private }
import ../share/correction { Amendment, Change, Effect, Note, Notice, Reason, What, effect_of }
import ../share/tax_year
import ../share/wording { Version }
import ./access
import ./account
import ./facts
import ./state { Correction, Particulars, State, office }
import ./wordings

// A correction as staff see it.
pub data Entry { note: Note, name: Text, was: Version?, now: Version? }

const new_zealand = tzdata.load("Pacific/Auckland") else panic("that's a zone")

fn note_of(correction: Correction) -> Note {
  Note { date: new_zealand.to_local(correction.at).date, what: correction.what }
}

// What a year's guide ends with. The newest comes first.
pub fn notes(db: State, year: Int) -> List<Note> {
  db.corrections.all().under(year).values().reversed().map(note_of)
}

// The newest comes first.
export query of_year(user: User, db: State, year: Int) -> List<Entry> {
  claim succeeds == facts.is_staff(user)

  access.permit(user, :see_drafts)
  db.corrections.all().under(year).values().reversed().map(correction => {
    particulars = access.open(user, correction.particulars) else panic("the office owns them all")
    Entry {
      note: note_of(correction),
      name: account.name_of(db, particulars.user_id),
      was: particulars.was,
      now: particulars.now,
    }
  })
}

// For a year that's being published, before that's in its history.
pub fn record_if_reissued(edit db: State, edit tx: Tx, user: User, year: Int) {
  if access.history(db, user, year).any(event => event.action is :published) {
    add(edit db, tx.now, year, :reissued, Particulars { user_id: tx.user_id })
  }
}

// What visitors read of an example, by year.
pub fn readings(db: State, number: Int) -> Map<Int, Version> {
  claim every year: Int { result.get(year) == facts.reading(db, year, number) }

  var found = Map<Int, Version>()
  example = db.examples.get(number) else return found
  for year in db.published.all().keys() {
    edition = db.published.get(year) else panic("its key was just listed")
    wording = wordings.in_year(db, none, year, number, example)
    if example.is_published_in(year) and edition.suits(number, example, wording.purpose) {
      found[year] = Version { wording, income: edition.income_of(number, example) }
    }
  }

  found
}

// Ends every change to an example, given its `readings` from before. Each year that now reads
// differently gets a correction. Unless the writer was told of just those, this refuses, which
// undoes the change.
pub fn record(
  edit db: State,
  edit tx: Tx,
  number: Int,
  before: Map<Int, Version>,
  notice: Notice?,
) {
  after = readings(db, number)
  years = db.published.all().keys()
  var due = Map<Int, Effect>()
  for year in years {
    if effect_of(before.get(year), after.get(year)) is some(effect) { due[year] = effect }
  }

  Notice { told, reason } = notice else {
    if due.is_empty() { return }
    named = tax_year.labels(due.keys().reversed())
    fail out_of_date("This now changes what visitors read in {named}, so it needs a reason.")
  }

  if told != due {
    fail out_of_date(
      "What this would show in the published years has changed since you were asked."
    )
  }

  for year in years {
    particulars = Particulars { user_id: tx.user_id, was: before.get(year), now: after.get(year) }
    if amendment_of(number, particulars, reason) is some(amendment) {
      add(edit db, tx.now, year, :amended(amendment), particulars)
    }
  }
}

fn out_of_date(why: Str) -> calls.CallError {
  calls.invalid("{why} Nothing was saved, so try again.").with_code("correction_changed")
}

fn amendment_of(number: Int, particulars: Particulars, reason: Reason) -> Amendment? {
  Particulars { was, now, .. } = particulars
  if was == now { return none }
  latest = now else try was
  change: Change = if was is none { :added } else if now is none { :removed } else { :changed }
  Amendment { number, title: latest.wording.title, change, reason }
}

fn add(edit db: State, at: Moment, year: Int, what: What, particulars: Particulars) {
  correction = Correction { at, what, particulars: Private(office, particulars) }
  db.corrections.insert((year, db.corrections.count_under(year)), correction)
}

test "a correction's date turns at midnight in New Zealand, in summer and in winter" {
  text = each("2027-01-09T00:00:00+13:00", "2027-07-09T00:00:00+12:00")
  midnight = time.parse(text) else panic("that's a time")
  particulars = Private(office, Particulars { user_id: "ann" })
  days = [midnight - 1s, midnight].map(
    at => note_of(Correction { at, what: :reissued, particulars }).date.day
  )
  expect days == [8, 9]
}
