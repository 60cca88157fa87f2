// The corrections that each year has had since it was first published.
import calls
import time
import tzdata
import server/backend { Tx, User }
import server/private_rows { Private }
import ../share/correction { Amendment, Change, Effect, Note, Notice, Reason, What, effect_of }
import ../share/tax_year
import ../share/wording { Version }
import ./access
import ./account
import ./facts
import ./state { Correction, Particulars, State, office }
import ./wordings

// A correction as staff see it.
pub data StaffCorrection { note: Note, name: Text, was: Version?, now: Version? }

const new_zealand = tzdata.load("Pacific/Auckland") else panic("that's a zone")

fn date_of(moment: Moment) -> time.Date { new_zealand.to_local(moment).date }

fn note_of(correction: Correction) -> Note {
  Note { date: date_of(correction.at), what: correction.what }
}

// What a year's guide ends with. The newest comes first.
pub fn notes(db: State, year: Int) -> List<Note> {
  claim are_notes_of(db, year, result)

  db.corrections.all().under(year).values().reversed().map(note_of)
}

// Whether these are all of a year's corrections, and no others.
pub spec fn are_notes_of(db: State, year: Int, listed: [Note]) -> Bool {
  (every note in listed {
    any key: (Int, Int) { key.0 == year and note_due(db, key) == note }
  })
    and every position: Int {
      if note_due(db, (year, position)) is some(due) { listed.has(due) }
    }
}

spec fn note_due(db: State, key: (Int, Int)) -> Note? {
  saved = try db.corrections.row(key)
  Note { date: date_of(saved.at), what: saved.what }
}

// The newest comes first.
export query of_year(user: User, db: State, year: Int) -> List<StaffCorrection> {
  claim succeeds == facts.is_staff(user)

  access.permit(user, :see_drafts)
  db.corrections.all().under(year).values().reversed().map(correction => {
    particulars = access.open(user, correction.particulars) else panic("the office owns them all")
    StaffCorrection {
      note: note_of(correction),
      name: account.name_of(db, particulars.user_id),
      was: particulars.was,
      now: particulars.now,
    }
  })
}

// For a year that's being published, before that's in its history.
pub fn record_if_reissued(edit db: State, tx: Tx, user: User, year: Int) {
  claim succeeds == facts.is_staff(user)
  claim if succeeds { is_reissue_recorded(old db, db, tx, year) }

  if has_been_published(db, user, year) {
    add(edit db, tx.now, year, :reissued, Particulars { user_id: tx.user_id })
  }
}

fn has_been_published(db: State, user: User, year: Int) -> Bool {
  claim succeeds == facts.is_staff(user)
  claim if succeeds { result == facts.has_been_published(db, year) }

  access.history(db, user, year).any(event => event.action is :published)
}

// For a year that has just been published or withdrawn, which changes what visitors read in the
// next.
pub fn record_comparison(edit db: State, tx: Tx, year: Int) {
  if not db.published.has(year + 1) { return }
  what: What = if db.published.has(year) { :comparison_added } else { :comparison_removed }
  add(edit db, tx.now, year + 1, what, Particulars { user_id: tx.user_id })
}

// What visitors read of an example, by year.
pub fn readings(db: State, number: Int) -> Map<Int, Version> {
  claim every year: Int { result.get(year) == facts.reading(db, year, number) }

  var found = Map<Int, Version>()
  example = db.examples.get(number) else return found
  years = db.published.all().keys()
  for done, year in years {
    invariant every other: Int {
      found.get(other)
        == (if years[..done].has(other) { facts.reading(db, other, number) } else { none })
    }

    edition = db.published.get(year) else panic("its key was just listed")
    wording = wordings.in_year(db, none, year, number, example)
    if example.is_published_in(year) and edition.suits(number, example, wording.purpose) {
      found[year] = Version { wording, income: edition.income_of(number, example) }
    }
  }

  found
}

// Ends every change to an example, given its `readings` from before. Each year that now reads
// differently gets a correction. Unless the writer was told of just those, this refuses, which
// undoes the change.
pub fn record(edit db: State, tx: Tx, number: Int, before: Map<Int, Version>, notice: Notice?) {
  proved require every year: Int {
    if before.has(year) { facts.is_published(db, year) }
  }

  claim succeeds == every year: Int {
    is_told(notice, year, before.get(year), facts.reading(old db, year, number))
  }

  claim if succeeds {
    every year: Int {
      is_corrected(
        old db,
        db,
        tx,
        year,
        number,
        before.get(year),
        facts.reading(old db, year, number),
        notice?.reason,
      )
    }
  }

  after = readings(db, number)
  years = db.published.all().keys()
  var due = Map<Int, Effect>()
  for done, year in years {
    invariant every other: Int {
      due.get(other)
        == (if years[..done].has(other) {
          effect_due(before.get(other), after.get(other))
        } else {
          none
        })
    }

    if effect_of(before.get(year), after.get(year)) is some(effect) { due[year] = effect }
  }

  Notice { told, reason } = notice else {
    if due.is_empty() { return }
    named = tax_year.labels(due.keys().reversed())
    fail out_of_date("This now changes what visitors read in {named}, so it needs a reason.")
  }

  if told != due {
    fail out_of_date(
      "What this would show in the published years has changed since you were asked."
    )
  }

  for done, year in years {
    invariant every other: Int {
      if years[..done].has(other) {
        is_corrected(old db, db, tx, other, number, before.get(other), after.get(other), reason)
      } else {
        keeps_corrections(old db, db, other)
      }
    }

    amend(edit db, tx, year, number, before.get(year), after.get(year), reason)
  }
}

fn out_of_date(why: Str) -> calls.CallError {
  calls.invalid("{why} Nothing was saved, so try again.").with_code("correction_changed")
}

fn amend(
  edit db: State,
  tx: Tx,
  year: Int,
  number: Int,
  was: Version?,
  now: Version?,
  reason: Reason,
) {
  claim is_corrected(old db, db, tx, year, number, was, now, reason)
  claim every other: Int { other == year or keeps_corrections(old db, db, other) }

  if was == now { return }
  latest = now else was else panic("they differ, so one of them is there")
  change: Change = if was is none { :added } else if now is none { :removed } else { :changed }
  amendment = Amendment { number, title: latest.wording.title, change, reason }
  add(edit db, tx.now, year, :amended(amendment), Particulars { user_id: tx.user_id, was, now })
}

fn add(edit db: State, at: Moment, year: Int, what: What, particulars: Particulars) {
  correction = Correction { at, what, particulars: Private(office, particulars) }
  db.corrections.insert((year, db.corrections.count_under(year)), correction)
}

// ## What the mutations claim

// Whether the year has gained a correction just if it had been published before, and no other has.
pub spec fn is_reissue_recorded(before: State, after: State, tx: Tx, year: Int) -> Bool {
  (every other: Int { other == year or keeps_corrections(before, after, other) })
    and if facts.has_been_published(before, year) {
      gains(before, after, year, tx.now, :reissued, Particulars { user_id: tx.user_id })
    } else {
      keeps_corrections(before, after, year)
    }
}

// Whether the writer was told of just the years that now read differently, and each of those, and
// no other, has gained one correction with their reason.
pub spec fn were_made(before: State, after: State, tx: Tx, number: Int, notice: Notice?) -> Bool {
  others_read_the_same(before, after, number) and every year: Int {
    (was, now) = (facts.reading(before, year, number), facts.reading(after, year, number))
    is_told(notice, year, was, now)
      and is_corrected(before, after, tx, year, number, was, now, notice?.reason)
  }
}

spec fn others_read_the_same(before: State, after: State, number: Int) -> Bool {
  every year: Int {
    every other: Int {
      other == number or facts.reading(after, year, other) == facts.reading(before, year, other)
    }
  }
}

// Whether the notice is right about a year that goes from one reading to the other.
pub spec fn is_told(notice: Notice?, year: Int, was: Version?, now: Version?) -> Bool {
  (if notice is some(given) { given.told.get(year) } else { none }) == effect_due(was, now)
}

pub spec fn tells_of_removal(db: State, notice: Notice?, number: Int) -> Bool {
  every year: Int { is_told(notice, year, facts.reading(db, year, number), none) }
}

// Whether the notice is right for giving one year this version.
pub spec fn tells_of_version(
  db: State,
  notice: Notice?,
  year: Int,
  number: Int,
  version: Version,
) -> Bool {
  example = db.examples.row(number) else return false
  now = if example.is_published { facts.reading_of(db, year, example, version) } else { none }
  every other: Int {
    was = facts.reading(db, other, number)
    is_told(notice, other, was, if other == year { now } else { was })
  }
}

spec fn effect_due(was: Version?, now: Version?) -> Effect? {
  match (was, now) {
    (_, some(later)) if was != later => :shown(later.income)
    (some(_), none) => :removed
    else => none
  }
}

spec fn is_corrected(
  before: State,
  after: State,
  tx: Tx,
  year: Int,
  number: Int,
  was: Version?,
  now: Version?,
  given: Reason?,
) -> Bool {
  if was == now { return keeps_corrections(before, after, year) }
  reason = given else return false
  amendment = match (was, now) {
    (none, some(later)) => Amendment { number, title: later.wording.title, change: :added, reason }
    (_, some(later)) => Amendment { number, title: later.wording.title, change: :changed, reason }
    (some(earlier), _) => Amendment {
      number,
      title: earlier.wording.title,
      change: :removed,
      reason,
    }
    else => return false
  }

  gains(before, after, year, tx.now, :amended(amendment), Particulars {
    user_id: tx.user_id,
    was,
    now,
  })
}

spec fn keeps_corrections(before: State, after: State, year: Int) -> Bool {
  after.corrections.count_in(:under(year)) == before.corrections.count_in(:under(year))
    and every position: Int {
      identical(after.corrections.row((year, position)), before.corrections.row((year, position)))
    }
}

// Whether the year has gained this correction and no other, and kept those that it had.
spec fn gains(
  before: State,
  after: State,
  year: Int,
  at: Moment,
  what: What,
  particulars: Particulars,
) -> Bool {
  next = before.corrections.count_in(:under(year))
  0 <= next <= Int.max_value()
    and before.corrections.row((year, next)) is none
    and after.corrections.row((year, next)) is some(added)
    and added.at == at
    and added.what == what
    and added.particulars.read(private_rows.read_as(office)) == particulars
    and every position: Int {
      position == next
        or identical(
          after.corrections.row((year, position)),
          before.corrections.row((year, position)),
        )
    }
}

test "a correction's date turns at midnight in New Zealand, in summer and in winter" {
  text = each("2027-01-09T00:00:00+13:00", "2027-07-09T00:00:00+12:00")
  midnight = time.parse(text) else panic("that's a time")
  expect date_of(midnight - 1s).day == 8 and date_of(midnight).day == 9
}
