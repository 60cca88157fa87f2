// These tests break each rule in `State.rules` on purpose. The mutations never do, so nothing else
// would notice if a rule were weakened or removed.
import ../share/bands { Scale }
import ../share/correction { Amendment, Change }
import ../share/figures { Rate }
import ../share/purpose { Target }
import ../share/tax_year { TaxYear }
import ./corrections
import ./helpers/example_calls { details_of }

fn flat(rate: Rate) -> Edition {
  Edition { rates: Rates { scale: Scale { lower: [], top_rate: rate } } }
}

fn draft(rate: Rate) -> Private<Edition> { Private(office, flat(rate)) }

fn reaching(target: Target) -> Example {
  details = details_of("Aroha", :reaches, target, 50_000)
  Example { wording: details.wording, usual_income: details.income, is_published: true }
}

fn unpublished() -> Example { Example { ..reaching(:first), is_published: false } }

fn by_ann(action: Action, rate: Rate) -> Event {
  Event { at: Moment.epoch(), user_id: "ann", action, rates: flat(rate).rates }
}

fn record(edit db: State, year: Int, id: Str, event: Event) {
  db.history.put((year, id), Private(office, event))
}

// Returns the rule that stops Ann from making this edit in the given role, or "" if none does.
fn broken_rule(role: Role, make_edit: fn(edit State)) -> Text {
  var before = State { last_example_number: 7 }
  before.published.insert(2027, flat(20))
  before.drafts.insert(2028, draft(21))
  before.examples.insert(7, unpublished())
  record(edit before, 2028, "first", by_ann(:started, 21))
  broken_rule_in(before, role, make_edit)
}

fn broken_rule_in(before: State, role: Role, make_edit: fn(edit State)) -> Text {
  var after = copy before, tx = saved_state.fake_tx("ann", Moment.epoch(), role.rank())
  make_edit(edit after)
  saved_state.run_rules(before, after, edit tx)
  if tx.broken_rule is some(rule) { "{rule.text()}" } else { "" }
}

// The same, but it adds the correction that's due wherever visitors then read something else.
fn broken_when_corrected(before: State, role: Role, make_edit: fn(edit State)) -> Text {
  broken_rule_in(before, role, db => {
    make_edit(edit db)
    for year in db.published.all().keys() {
      for number in 1..=3 {
        if due_for(before, db, year, number) is some(due) { db.corrections.put((year, 0), due) }
      }
    }
  })
}

fn due_for(before: State, after: State, year: Int, number: Int) -> Correction? {
  (was, now) =
    (corrections.readings(before, number).get(year), corrections.readings(after, number).get(year))
  if was == now { return none }
  change: Change = if was is none { :added } else if now is none { :removed } else { :changed }
  what = What.amended(Amendment { number, title: "Aroha", change, reason: "A test" })
  Correction {
    at: Moment.epoch(),
    what,
    particulars: Private(office, Particulars { user_id: "ann", was, now }),
  }
}

test "only an admin can set someone else's name" {
  expect broken_rule(:reader, db => db.names.put("ann", "Ann")) == ""
  expect broken_rule(:admin, db => db.names.put("bo", "Bo")) == ""
  expect broken_rule(:technical, db => db.names.put("bo", "Bo")).contains("only an admin")
}

test "only technical staff can change rates" {
  role: Role = each(:reader, :writer, :admin)
  expect broken_rule(role, db => db.published.put(2027, flat(25))).contains("only technical")
  expect broken_rule(role, db => db.published.remove(2027)).contains("only technical")
  expect broken_rule(role, db => db.drafts.put(each(2028, 2029), draft(25)))
    .contains("only technical")
  expect broken_rule(role, db => db.drafts.remove(2028)).contains("only technical")
  expect broken_rule(role, db => publish_2028(edit db, 21)).contains("only technical")
  expect broken_rule(:technical, db => change_2028(edit db, recorded_under: 2028)) == ""
}

fn publish_2028(edit db: State, rate: Rate) {
  db.drafts.remove(2028)
  db.published.put(2028, flat(rate))
  record(edit db, 2028, "second", by_ann(:published, rate))
}

fn change_2028(edit db: State, recorded_under: Int) {
  db.drafts.put(2028, draft(25))
  record(edit db, recorded_under, "second", by_ann(:changed, 25))
}

test "a published year has the rates of its draft" {
  expect broken_rule(:technical, db => publish_2028(edit db, 21)) == ""
  expect broken_rule(:technical, db => publish_2028(edit db, 22)).contains("of its draft")
  expect broken_rule(:technical, db => db.published.put(each(2027, 2030), flat(25)))
    .contains("of its draft")
}

test "no year is both a draft and published" {
  broken = broken_rule(:technical, db => {
    db.published.put(2028, flat(21))
    record(edit db, 2028, "second", by_ann(:published, 21))
  })

  also_broken = broken_rule(:technical, db => {
    db.drafts.put(2027, draft(20))
    record(edit db, 2027, "first", by_ann(:started, 20))
  })

  expect broken.contains("both") and also_broken.contains("both")
}

test "the office owns every draft" {
  expect broken_rule(:writer, db => db.drafts.put(2029, Private("ann", flat(25))))
    .contains("owns every draft")
}

test "every change of rates is recorded, and the history never changes" {
  expect broken_rule(:technical, db => change_2028(edit db, recorded_under: 2027))
    .contains("is recorded")
  expect broken_rule(:technical, db => db.published.remove(2027)).contains("is recorded")
  expect broken_rule(:technical, db => db.history.remove((2028, "first"))).contains("never changes")
}

// Returns the year that it was done to, and the entry that's due.
fn carry_out(edit db: State, action: Action) -> (Int, Event) {
  match action {
    :started => {
      db.drafts.put(2029, draft(25))
      (2029, by_ann(action, 25))
    }
    :changed => {
      db.drafts.put(2028, draft(25))
      (2028, by_ann(action, 25))
    }
    :published => {
      db.drafts.remove(2028)
      db.published.put(2028, flat(21))
      (2028, by_ann(action, 21))
    }
    :withdrew => {
      db.published.remove(2027)
      db.drafts.put(2027, draft(20))
      (2027, by_ann(action, 20))
    }
    :deleted => {
      db.drafts.remove(2028)
      (2028, by_ann(action, 21))
    }
  }
}

fn broken_by_entry(action: Action, alter: fn(Event) -> Event) -> Text {
  broken_rule(:technical, db => {
    (year, due) = carry_out(edit db, action)
    record(edit db, year, "second", alter(due))
  })
}

test "a history entry needs the right person, time, action and rates" {
  for action in Action.all {
    expect broken_by_entry(action, due => due) == ""
    expect broken_by_entry(action, due => Event { ..due, user_id: "bo" }).contains("what happened")
    expect broken_by_entry(action, due => Event { ..due, at: due.at + 1s })
      .contains("what happened")
    expect broken_by_entry(action, due => Event { ..due, rates: flat(99).rates })
      .contains("what happened")
    for other in Action.all.filter(it => it != action) {
      expect broken_by_entry(action, due => Event { ..due, action: other })
        .contains("what happened")
    }
  }

  // These are the rates from before the change.
  expect broken_by_entry(:changed, _ => by_ann(:changed, 21)).contains("what happened")
}

test "nothing is recorded twice, or without having happened" {
  twice = broken_rule(:technical, db => {
    (year, due) = carry_out(edit db, :changed)
    for id in ["second", "third"] { record(edit db, year, id, due) }
  })

  invented = broken_rule(:technical, db => record(edit db, 2028, "second", by_ann(:changed, 21)))
  expect twice.contains("what happened") and invented.contains("what happened")
}

test "only writers can change examples" {
  expect broken_rule(:writer, db => add_as(edit db, 8, last: 8)) == ""
  role: Role = each(:reader, :technical, :admin)
  expect broken_rule(role, db => add_as(edit db, 8, last: 8)).contains("only writers")
}

test "only writers can change a year's incomes" {
  var published = flat(20), drafted = flat(21)
  published.incomes[7] = 60_000
  drafted.incomes[7] = 60_000
  expect broken_rule(:writer, db => db.published.put(2027, published)) == ""
  expect broken_rule(:technical, db => db.published.put(2027, published)).contains("only writers")
  expect broken_rule(:technical, db => db.drafts.put(2028, Private(office, drafted)))
    .contains("only writers")
}

fn with_income(take edition: Edition, income: Income) -> Edition {
  edition.incomes[1] = income
  edition
}

fn put_draft(edit db: State, year: Int, edition: Edition) {
  db.drafts.put(year, Private(office, edition))
}

// Example 1 has an income of its own in two published years and a draft.
fn mended_book() -> State {
  var db = State { last_example_number: 3 }
  for number in [1, 2] { db.examples.put(number, reaching(:first)) }
  db.examples.put(3, reaching(:third))
  db.published.put(2025, with_income(flat(19), 55_000))
  db.published.put(2027, with_income(flat(20), 60_000))
  put_draft(edit db, 2028, with_income(flat(21), 75_000))
  db
}

fn broken_by_starting(year: Int, edition: Edition) -> Text {
  broken_rule_in(mended_book(), :technical, db => {
    put_draft(edit db, year, edition)
    record(edit db, year, "first", by_ann(:started, 25))
  })
}

test "a new year has the incomes of the latest published year before it, and no others" {
  expect broken_by_starting(2029, with_income(flat(25), 60_000)) == ""
  expect broken_by_starting(2026, with_income(flat(25), 55_000)) == ""
  expect broken_by_starting(2024, flat(25)) == ""
  expect broken_by_starting(2029, flat(25)).contains("a draft begins")
  expect broken_by_starting(each(2024, 2029), with_income(flat(25), each(55_000, 75_000)))
    .contains("a draft begins")
}

fn broken_by_withdrawing(rate: Rate, income: Income) -> Text {
  broken_rule_in(mended_book(), :technical, db => {
    db.published.remove(2027)
    put_draft(edit db, 2027, with_income(flat(rate), income))
    record(edit db, 2027, "first", by_ann(:withdrew, rate))
  })
}

test "a withdrawn year keeps its rates and its incomes" {
  expect broken_by_withdrawing(20, 60_000) == ""
  expect broken_by_withdrawing(21, 60_000).contains("a draft begins")
  expect broken_by_withdrawing(20, 75_000).contains("a draft begins")
}

fn broken_by_mending(also: fn(edit State)) -> Text {
  broken_rule_in(mended_book(), :writer, db => {
    put_draft(edit db, 2028, with_income(flat(21), 70_000))
    also(edit db)
  })
}

test "mending one year can't change another, or the example" {
  expect broken_by_mending(_ => {}) == ""
  expect broken_by_mending(db => db.published.put(2027, with_income(flat(20), 70_000)))
    .contains("rest alone")
  expect broken_by_mending(db => db.published.put(2027, flat(20))).contains("rest alone")
  expect broken_by_mending(db => {
    _ = db.examples.update(1, it => { it.usual_income = 70_000 })
  }).contains("rest alone")
}

fn broken_by_setting(numbers: [Int]) -> Text {
  broken_when_corrected(mended_book(), :writer, db => {
    _ = db.published.update(2027, edition => {
      for number in numbers { edition.incomes[number] = 75_000 }
    })
  })
}

test "incomes are set one at a time, for an example that they suit" {
  expect broken_by_setting([each(1, 2)]) == ""
  expect broken_by_setting([1, 2]).contains("one at a time")

  // A flat tax has no third band for example 3 to reach, and there's no example 4.
  expect broken_by_setting([each(3, 4)]).contains("make their point")
}

// Deletes example 1, and clears its income from these years.
fn broken_by_deleting(cleared: [Int]) -> Text {
  broken_when_corrected(mended_book(), :writer, db => {
    db.examples.remove(1)
    if cleared.has(2025) { db.published.put(2025, flat(19)) }
    if cleared.has(2027) { db.published.put(2027, flat(20)) }
    if cleared.has(2028) { db.drafts.put(2028, draft(21)) }
  })
}

test "a deleted example leaves no income behind" {
  years = [2025, 2027, 2028]
  expect broken_by_deleting(years) == ""
  for missed in years {
    expect broken_by_deleting(years.filter(year => year != missed)).contains("no income behind")
  }
}

fn add_as(edit db: State, number: Int, last: Int) {
  db.examples.put(number, unpublished())
  db.last_example_number = last
}

test "an example's number is never used again" {
  expect broken_rule(:writer, db => add_as(edit db, 8, last: 8)) == ""
  expect broken_rule(:writer, db => add_as(edit db, each(6, 9), last: 8)).contains("used again")
  expect broken_rule(:writer, db => { db.last_example_number = 6 }).contains("used again")
}

// ## Fixed incomes

fn fixed_at(take edition: Edition, incomes: [(Int, Income)]) -> Edition {
  for (number, income) in incomes { edition.fixed[number] = income }
  edition
}

// Examples 1 and 2 are published, and so are fixed in 2027. Example 3 isn't, and 2028 is a draft.
// Each has a usual income of $50,000.
fn fixed_book() -> State {
  var db = State { last_example_number: 3 }
  for number in [1, 2] { db.examples.put(number, reaching(:first)) }
  db.examples.put(3, unpublished())
  db.published.put(2027, fixed_at(flat(20), [(1, 45_000), (2, 50_000)]))
  put_draft(edit db, 2028, flat(21))
  db
}

fn broken_by_publishing_year(fixed: [(Int, Income)]) -> Text {
  broken_rule_in(fixed_book(), :technical, db => {
    publish_2028(edit db, 21)
    db.published.put(2028, fixed_at(flat(21), fixed))
  })
}

test "publishing a year fixes each published example's income, at what the draft had" {
  expect broken_by_publishing_year([(1, 50_000), (2, 50_000)]) == ""
  expect broken_by_publishing_year([(1, 50_000)]).contains("publishing fixes")
  expect broken_by_publishing_year([(1, 45_000), (2, 50_000)]).contains("of its draft")
}

fn broken_by_fixing(role: Role, fixed: [(Int, Income)], also: fn(edit State)) -> Text {
  broken_when_corrected(fixed_book(), role, db => {
    db.published.put(2027, fixed_at(flat(20), fixed))
    also(edit db)
  })
}

fn publish_third(edit db: State) { db.examples.put(3, reaching(:first)) }

test "publishing an example fixes its income in each published year, at what it was" {
  earlier: List<(Int, Income)> = [(1, 45_000), (2, 50_000)]
  expect broken_by_fixing(:writer, earlier + [(3, 50_000)], publish_third) == ""
  expect broken_by_fixing(:writer, earlier, publish_third).contains("publishing fixes")
  expect broken_by_fixing(:writer, earlier + [(3, 51_000)], publish_third).contains("rest alone")
}

test "a fixed income changes only when a writer chooses that one, and does nothing else" {
  chosen: List<(Int, Income)> = [(1, 60_000), (2, 50_000)]
  expect broken_by_fixing(:writer, chosen, _ => {}) == ""
  expect broken_by_fixing(:technical, chosen, _ => {}).contains("only writers")
  expect broken_by_fixing(:writer, [(1, 60_000), (2, 60_000)], _ => {}).contains("stays until")
  expect broken_by_fixing(:writer, [(1, 45_000)], _ => {}).contains("stays until")
  expect broken_by_fixing(:writer, chosen, db => {
    _ = db.examples.update(1, it => { it.usual_income = 60_000 })
  }).contains("rest alone")
}

test "a fixed income isn't lost at a withdrawal, given to a new year, or left by its example" {
  withdrawn = broken_rule_in(fixed_book(), :technical, db => {
    (year, due) = carry_out(edit db, :withdrew)
    record(edit db, year, "first", due)
  })

  started = broken_rule_in(fixed_book(), :technical, db => {
    put_draft(edit db, 2029, fixed_at(flat(25), [(1, 45_000)]))
    record(edit db, 2029, "first", by_ann(:started, 25))
  })

  expect withdrawn.contains("a draft begins") and started.contains("a draft begins")
  expect broken_by_fixing(:writer, [(2, 50_000)], db => db.examples.remove(1)) == ""
  expect broken_rule_in(fixed_book(), :writer, db => db.examples.remove(1))
    .contains("no income behind")
}

fn third_from(edit db: State, first: TaxYear) {
  db.examples.put(3, Example { ..reaching(:first), span: Span { first } })
}

test "an example has to be fixed in just the published years that it enters" {
  earlier: List<(Int, Income)> = [(1, 45_000), (2, 50_000)]
  expect broken_by_fixing(:writer, earlier, db => third_from(edit db, 2028)) == ""

  var before = fixed_book()
  third_from(edit before, 2028)
  expect broken_rule_in(before, :writer, db => third_from(edit db, 2027))
    .contains("publishing fixes")
}

// ## Each year's wording

fn word(edit db: State, year: Int, number: Int) {
  db.wordings.put((year, number), Private(office, OwnWording { wording: reaching(:top).wording }))
}

// Example 3 has its own wording in the draft.
fn worded_book() -> State {
  var db = fixed_book()
  word(edit db, 2028, 3)
  db
}

test "only writers can change a year's wording" {
  expect broken_rule_in(fixed_book(), :writer, db => word(edit db, 2028, 3)) == ""
  role: Role = each(:reader, :technical, :admin)
  expect broken_rule_in(fixed_book(), role, db => word(edit db, 2028, 3)).contains("only writers")
  expect broken_rule_in(worded_book(), role, db => db.wordings.remove((2028, 3)))
    .contains("only writers")
}

test "a wording needs its year and its example, and goes with either" {
  for (year, number) in [(2029, 3), (2028, 4)] {
    expect broken_rule_in(fixed_book(), :writer, db => word(edit db, year, number))
      .contains("goes with")
  }

  is_cleared = each(true, false)
  by_year = broken_rule_in(worded_book(), :technical, db => {
    (year, due) = carry_out(edit db, :deleted)
    record(edit db, year, "first", due)
    if is_cleared { db.wordings.remove((2028, 3)) }
  })

  by_example = broken_rule_in(worded_book(), :writer, db => {
    db.examples.remove(3)
    if is_cleared { db.wordings.remove((2028, 3)) }
  })

  for broken in [by_year, by_example] {
    expect if is_cleared { broken == "" } else { broken.contains("goes with") }
  }
}

// ## Corrections

fn correction_by(user_id: Str, what: What) -> Correction {
  Correction { at: Moment.epoch(), what, particulars: Private(office, Particulars { user_id }) }
}

// Publishes 2028, whose history ends with this action, and adds these corrections to it.
fn broken_by_reissuing(last: Action, added: [Correction]) -> Text {
  var before = State {}
  put_draft(edit before, 2028, flat(21))
  record(edit before, 2028, "first", by_ann(last, 21))
  broken_rule_in(before, :technical, db => {
    publish_2028(edit db, 21)
    for position, correction in added { db.corrections.put((2028, position), correction) }
  })
}

test "a year gets one true correction when it's published again, and none the first time" {
  due = correction_by("ann", :reissued)
  expect broken_by_reissuing(:published, [due]) == "" and broken_by_reissuing(:started, []) == ""
  expect broken_by_reissuing(:published, []).contains("published again")
  expect broken_by_reissuing(:started, [due]).contains("what was done")
  untrue: List<List<Correction>> = [
    [due, due],
    [correction_by("bo", :reissued)],
    [Correction { ..due, at: due.at + 1s }],
  ]
  for added in untrue {
    expect broken_by_reissuing(:published, added).contains("what was done")
  }
}

// Publishes 2028 or withdraws 2027 while `other` is published, and adds these corrections to that.
fn broken_beside(other: Int, action: Action, added: [Correction]) -> Text {
  var before = State {}
  if action is :published {
    put_draft(edit before, 2028, flat(21))
  } else {
    before.published.put(2027, flat(20))
  }

  before.published.put(other, flat(22))
  broken_rule_in(before, :technical, db => {
    (year, due) = carry_out(edit db, action)
    record(edit db, year, "first", due)
    for position, correction in added { db.corrections.put((other, position), correction) }
  })
}

test "publishing or withdrawing a year gives the next one true correction, and no other year any" {
  (action, next, right, wrong) = each(
    (Action.published, 2029, What.comparison_added, What.comparison_removed),
    (Action.withdrew, 2028, What.comparison_removed, What.comparison_added),
  )

  due = correction_by("ann", right)
  expect broken_beside(next, action, [due]) == ""
  expect broken_beside(next, action, []).contains("comes or goes")
  expect broken_beside(next, action, [correction_by("ann", wrong)]).contains("comes or goes")
  expect broken_beside(next, action, [due, due]).contains("what was done")
  expect broken_beside(next, action, [correction_by("bo", right)]).contains("what was done")
  for other in [next - 2, next + 1] {
    expect broken_beside(other, action, []) == ""
    expect broken_beside(other, action, [due]).contains("what was done")
  }
}

test "a correction is never altered or removed" {
  var before = fixed_book()
  before.corrections.put((2027, 0), correction_by("ann", :reissued))
  role = Role.all[each(0..Role.all.size)]
  expect broken_rule_in(before, role, db => db.corrections.remove((2027, 0)))
    .contains("never altered")
  expect broken_rule_in(
    before,
    role,
    db => db.corrections.put((2027, 0), correction_by("bo", :reissued)),
  ).contains("never altered")
}

// Each way in which a writer can change what visitors read of example 1 in 2027.
type Alteration = income | own_wording | usual_wording | unpublish | last_year | delete

fn alter(edit db: State, alteration: Alteration) {
  match alteration {
    :income => db.published.put(2027, fixed_at(flat(20), [(1, 60_000), (2, 50_000)]))
    :own_wording => word(edit db, 2027, 1)
    :usual_wording => db.examples.put(1, reaching(:top))
    :unpublish => db.examples.put(1, unpublished())
    :last_year => db.examples.put(1, Example { ..reaching(:first), span: Span { last: 2026 } })
    :delete => {
      db.examples.remove(1)
      db.published.put(2027, fixed_at(flat(20), [(2, 50_000)]))
    }
  }
}

test "a published year only changes with a correction, for each example that changes" {
  alteration = Alteration.all[each(0..Alteration.all.size)]
  expect broken_when_corrected(fixed_book(), :writer, db => alter(edit db, alteration)) == ""
  expect broken_rule_in(fixed_book(), :writer, db => alter(edit db, alteration))
    .contains("with a correction")

  // Only the second of these gets one.
  both = broken_when_corrected(fixed_book(), :writer, db => {
    for number in [1, 2] { word(edit db, 2027, number) }
  })

  expect both.contains("with a correction")
}

fn broken_by_misreporting(misreport: fn(edit Amendment, edit Particulars)) -> Text {
  before = fixed_book()
  broken_rule_in(before, :writer, db => {
    alter(edit db, :income)
    var amendment = Amendment { number: 1, title: "Aroha", change: :changed, reason: "A test" }
    var particulars = Particulars {
      user_id: "ann",
      was: Version { wording: reaching(:first).wording, income: 45_000 },
      now: Version { wording: reaching(:first).wording, income: 60_000 },
    }

    misreport(edit amendment, edit particulars)
    db.corrections.put((2027, 0), Correction {
      at: Moment.epoch(),
      what: :amended(amendment),
      particulars: Private(office, particulars),
    })
  })
}

test "a writer's correction needs the right title, kind, person, and versions" {
  expect broken_by_misreporting((_, _) => {}) == ""
  untrue = [
    broken_by_misreporting((it, _) => { it.title = "Hemi" }),
    broken_by_misreporting((it, _) => { it.change = :added }),
    broken_by_misreporting((it, _) => { it.change = :removed }),
    broken_by_misreporting((_, it) => { it.user_id = "bo" }),
    broken_by_misreporting((_, it) => { it.was = it.now }),
    broken_by_misreporting((_, it) => { it.now = it.now.map(now => Version { ..now, income: 5 }) }),
  ]
  expect untrue.all(broken => broken.contains("what was done"))
}
