// An example's wording in each year. A year has the usual wording unless `State.wordings` has
// another for it. A fixed year is only given its own copy when the usual wording changes.
import calls { Edit }
import server/backend { Tx, User }
import server/private_rows { Private }
import ../share/correction { Notice }
import ../share/tax_year
import ../share/wording { Version, Wording }
import ./access
import ./corrections
import ./facts
import ./incomes
import ./state { Edition, Example, OwnWording, State, office }

pub fn in_year(db: State, user: User?, year: Int, number: Int, example: Example) -> Wording {
  claim if facts.is_published(db, year) or facts.is_staff(user) {
    result == facts.wording_in(db, year, number, example)
  }

  access.stored_wording(db, user, year, number) else example.wording
}

pub fn special_by_year(db: State, user: User, number: Int, usual: Wording) -> Map<Int, Wording> {
  proved require facts.is_staff(user)
  claim every year: Int {
    result.get(year) == facts.special_wording(db, year, number, usual)
  }

  var found = Map<Int, Wording>()
  for year in access.years(db, user) {
    if access.stored_wording(db, user, year, number) is some(stored) and stored != usual {
      found[year] = stored
    }
  }

  found
}

// Sets one year's wording and income together.
export mutation set(
  user: User,
  edit db: State,
  edit tx: Tx,
  number: Int,
  year: Int,
  change: Edit<Version>,
  notice: Notice? = none,
) -> Version {
  spec sent = change.stand_in()
  claim succeeds
    == (facts.has_role(user, :writer)
      and facts.version_in(old db, year, number) == sent.was
      and facts.edition(old db, year) is some(saved)
      and sent.now.wording.purpose.is_shown_by(saved.rates.scale, sent.now.income)
      and corrections.tells_of_version(old db, notice, year, number, sent.now))
  claim if succeeds {
    facts.version_in(db, year, number) == sent.now
      and corrections.were_made(old db, db, tx, number, notice)
  }

  // It's chosen unless it's the usual wording, and the rest of the year is left alone.
  claim if succeeds {
    db.examples.row(number) is some(usual)
      and (facts.stored_wording(db, year, number) is none) == (sent.now.wording == usual.wording)
      and if sent.now.income == sent.was.income {
        identical(db.published, (old db).published) and identical(db.drafts, (old db).drafts)
      } else {
        incomes.is_mended(old db, db, year, number, usual.usual_income, sent.now.income)
      }
  }

  claim facts.only_year_changed(old db, db, year)
    and facts.keeps_others_wordings(old db, db, number)

  example = access.example(db, user, number, :write_examples)
  edition = access.edition(db, user, year)
  was = Version {
    wording: in_year(db, user, year, number, example),
    income: edition.income_of(number, example),
  }

  now = change.over(was)
  incomes.check_would_work(now.wording.purpose, year, edition.rates.scale, now.income)
  before = corrections.readings(db, number)
  if now.wording == example.wording {
    db.wordings.remove((year, number))
  } else {
    db.wordings.put((year, number), Private(office, OwnWording { wording: now.wording }))
  }

  // Otherwise mending a word would turn a fixed income into one that new years take over.
  if now.income != was.income {
    incomes.choose(edit db, year, edition, number, example, now.income)
  }

  corrections.record(edit db, tx, number, before, notice)
  now
}

// Refuses unless each ticked year is fixed with the wording that the writer saw there, and could
// take `wording` in its place.
pub fn check_ticked(
  db: State,
  user: User,
  number: Int,
  example: Example,
  wording: Wording,
  ticked: Map<Int, Wording>,
) {
  proved require facts.is_staff(user)
  claim succeeds == may_all_take(db, number, example, wording, ticked)

  var changed = List<Int>(), missed = List<Int>()
  for year, saw in ticked {
    invariant (changed.is_empty() and missed.is_empty()) == every done, was in ticked {
      _rest.has(done) or may_take(db, done, number, example, was, wording)
    }

    edition = access.edition(db, user, year) catch _ {
      changed.push(year)  // It has been deleted.
      continue
    }

    if not edition.fixed.has(number) or in_year(db, user, year, number, example) != saw {
      changed.push(year)
    } else if not edition.suits(number, example, wording.purpose) {
      missed.push(year)
    }
  }

  if not changed.is_empty() {
    message = "The wording for {tax_year.labels(changed)} has changed since you ticked it. Check it, and save again."
    fail calls.invalid(message).with_code("ticked_year_changed")
  }

  if not missed.is_empty() {
    fail calls.invalid(
      "This wording would miss its point in {tax_year.labels(missed)}, so nothing was saved."
    )
  }
}

pub spec fn may_all_take(
  db: State,
  number: Int,
  example: Example,
  wording: Wording,
  ticked: Map<Int, Wording>,
) -> Bool {
  every year, saw in ticked { may_take(db, year, number, example, saw, wording) }
}

spec fn may_take(
  db: State,
  year: Int,
  number: Int,
  example: Example,
  saw: Wording,
  wording: Wording,
) -> Bool {
  facts.edition(db, year) is some(saved)
    and facts.is_fixed(db, year, number)
    and facts.wording_in(db, year, number, example) == saw
    and wording.purpose.is_shown_by(saved.rates.scale, facts.income_in(saved, number, example))
}

// For an example whose usual wording is going from `was` to `now`. Each fixed year keeps what it
// had, unless it's ticked.
pub fn change_usual(
  edit db: State,
  user: User,
  number: Int,
  was: Wording,
  now: Wording,
  ticked: Map<Int, Wording>,
) {
  proved require facts.is_staff(user)
  claim if facts.office_owns_drafts(old db) { succeeds }
  claim facts.keeps_others_wordings(old db, db, number)
  claim if succeeds {
    every year: Int {
      if facts.edition(db, year) is none {
        is_untouched(old db, db, year, number)
      } else {
        is_stored_as_due(old db, db, year, number, was, now, ticked)
      }
    }
  }

  editions = access.editions(db, user)
  for done, (year, edition) in editions {
    invariant every other: Int {
      if any (listed, _) in editions[..done] { listed == other } {
        is_stored_as_due(old db, db, other, number, was, now, ticked)
      } else {
        is_untouched(old db, db, other, number)
      }
    }

    if ticked.has(year) {
      db.wordings.remove((year, number))
    } else if was != now
        and edition.fixed.has(number)
        and access.stored_wording(db, user, year, number) is none {
      db.wordings.put((year, number), Private(office, OwnWording { wording: was }))
    }
  }
}

spec fn is_stored_as_due(
  before: State,
  after: State,
  year: Int,
  number: Int,
  was: Wording,
  now: Wording,
  ticked: Map<Int, Wording>,
) -> Bool {
  if ticked.has(year) { return after.wordings.row((year, number)) is none }
  if was != now
      and facts.is_fixed(before, year, number)
      and facts.stored_wording(before, year, number) is none {
    facts.stored_wording(after, year, number) == was
  } else {
    is_untouched(before, after, year, number)
  }
}

spec fn is_untouched(before: State, after: State, year: Int, number: Int) -> Bool {
  identical(after.wordings.row((year, number)), before.wordings.row((year, number)))
}

// For an example that's being deleted.
pub fn forget(edit db: State, user: User, number: Int) {
  proved require facts.is_staff(user)
  claim facts.keeps_others_wordings(old db, db, number)
  claim every year: Int {
    if facts.has_year(db, year) {
      db.wordings.row((year, number)) is none
    } else {
      is_untouched(old db, db, year, number)
    }
  }

  for year in access.years(db, user) { db.wordings.remove((year, number)) }
}
