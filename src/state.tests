// These tests break each rule in `State.rules` on purpose. The mutations never do, so nothing else
// would notice if a rule were weakened or removed.
import ../share/bands { Scale }
import ../share/figures { Rate }
import ./examples { aroha }

fn flat(rate: Rate) -> Edition {
  Edition { rates: Rates { scale: Scale { lower: [], top_rate: rate } } }
}

fn draft(rate: Rate) -> Private<Edition> { Private(office, flat(rate)) }

fn by_ann(action: Action, rate: Rate) -> Event {
  Event { at: Moment.epoch(), user_id: "ann", action, rates: flat(rate).rates }
}

fn record(edit db: State, year: Int, id: Str, event: Event) {
  db.history.put((year, id), Private(office, event))
}

// Returns the rule that stops Ann from making this edit in the given role, or "" if none does.
fn broken_rule(role: Role, make_edit: fn(edit State)) -> Text {
  var before = State {}
  before.published.insert(2027, flat(20))
  before.drafts.insert(2028, draft(21))
  record(edit before, 2028, "first", by_ann(:started, 21))
  var after = copy before, tx = saved_state.fake_tx("ann", Moment.epoch(), role.rank())
  make_edit(edit after)
  saved_state.run_rules(before, after, edit tx)
  if tx.broken_rule is some(rule) { "{rule.text()}" } else { "" }
}

test "only an admin can set someone else's name" {
  expect broken_rule(:reader, db => db.names.put("ann", "Ann")) == ""
  expect broken_rule(:admin, db => db.names.put("bo", "Bo")) == ""
  expect broken_rule(:technical, db => db.names.put("bo", "Bo")).contains("only an admin")
}

test "only technical staff can change rates" {
  role: Role = each(:reader, :writer, :admin)
  expect broken_rule(role, db => db.published.put(2027, flat(25))).contains("only technical")
  expect broken_rule(role, db => db.published.remove(2027)).contains("only technical")
  expect broken_rule(role, db => db.drafts.put(each(2028, 2029), draft(25)))
    .contains("only technical")
  expect broken_rule(role, db => db.drafts.remove(2028)).contains("only technical")
  expect broken_rule(role, db => publish_2028(edit db, 21)).contains("only technical")
  expect broken_rule(:technical, db => change_2028(edit db, recorded_under: 2028)) == ""
}

fn publish_2028(edit db: State, rate: Rate) {
  db.drafts.remove(2028)
  db.published.put(2028, flat(rate))
  record(edit db, 2028, "second", by_ann(:published, rate))
}

fn change_2028(edit db: State, recorded_under: Int) {
  db.drafts.put(2028, draft(25))
  record(edit db, recorded_under, "second", by_ann(:changed, 25))
}

test "a published year has the rates of its draft" {
  expect broken_rule(:technical, db => publish_2028(edit db, 21)) == ""
  expect broken_rule(:technical, db => publish_2028(edit db, 22)).contains("of its draft")
  expect broken_rule(:technical, db => db.published.put(each(2027, 2030), flat(25)))
    .contains("of its draft")
}

test "no year is both a draft and published" {
  broken = broken_rule(:technical, db => {
    db.published.put(2028, flat(21))
    record(edit db, 2028, "second", by_ann(:published, 21))
  })

  also_broken = broken_rule(:technical, db => {
    db.drafts.put(2027, draft(20))
    record(edit db, 2027, "first", by_ann(:started, 20))
  })

  expect broken.contains("both") and also_broken.contains("both")
}

test "the office owns every draft" {
  expect broken_rule(:writer, db => db.drafts.put(2029, Private("ann", flat(25))))
    .contains("owns every draft")
}

test "every change of rates is recorded, and the history never changes" {
  expect broken_rule(:technical, db => change_2028(edit db, recorded_under: 2027))
    .contains("is recorded")
  expect broken_rule(:technical, db => db.published.remove(2027)).contains("is recorded")
  expect broken_rule(:technical, db => db.history.remove((2028, "first"))).contains("never changes")
}

// Returns the year that it was done to, and the entry that's due.
fn carry_out(edit db: State, action: Action) -> (Int, Event) {
  match action {
    :started => {
      db.drafts.put(2029, draft(25))
      (2029, by_ann(action, 25))
    }
    :changed => {
      db.drafts.put(2028, draft(25))
      (2028, by_ann(action, 25))
    }
    :published => {
      db.drafts.remove(2028)
      db.published.put(2028, flat(21))
      (2028, by_ann(action, 21))
    }
    :withdrew => {
      db.published.remove(2027)
      db.drafts.put(2027, draft(20))
      (2027, by_ann(action, 20))
    }
    :deleted => {
      db.drafts.remove(2028)
      (2028, by_ann(action, 21))
    }
  }
}

fn broken_by_entry(action: Action, alter: fn(Event) -> Event) -> Text {
  broken_rule(:technical, db => {
    (year, due) = carry_out(edit db, action)
    record(edit db, year, "second", alter(due))
  })
}

test "a history entry needs the right person, time, action and rates" {
  for action in Action.all {
    expect broken_by_entry(action, due => due) == ""
    expect broken_by_entry(action, due => Event { ..due, user_id: "bo" }).contains("what happened")
    expect broken_by_entry(action, due => Event { ..due, at: due.at + 1s })
      .contains("what happened")
    expect broken_by_entry(action, due => Event { ..due, rates: flat(99).rates })
      .contains("what happened")
    for other in Action.all.filter(it => it != action) {
      expect broken_by_entry(action, due => Event { ..due, action: other })
        .contains("what happened")
    }
  }

  // These are the rates from before the change.
  expect broken_by_entry(:changed, _ => by_ann(:changed, 21)).contains("what happened")
}

test "nothing is recorded twice, or without having happened" {
  twice = broken_rule(:technical, db => {
    (year, due) = carry_out(edit db, :changed)
    for id in ["second", "third"] { record(edit db, year, id, due) }
  })

  invented = broken_rule(:technical, db => record(edit db, 2028, "second", by_ann(:changed, 21)))
  expect twice.contains("what happened") and invented.contains("what happened")
}

test "only writers can change examples" {
  example = Example { wording: aroha().wording, usual_income: 50_000, is_published: true }
  expect broken_rule(:writer, db => db.examples.put(1, example)) == ""
  role: Role = each(:reader, :technical, :admin)
  expect broken_rule(role, db => db.examples.put(1, example)).contains("only writers")
}

test "only writers can change a year's incomes" {
  var published = flat(20), drafted = flat(21)
  published.incomes[1] = 60_000
  drafted.incomes[1] = 60_000
  expect broken_rule(:writer, db => db.published.put(2027, published)) == ""
  expect broken_rule(:technical, db => db.published.put(2027, published)).contains("only writers")
  expect broken_rule(:technical, db => db.drafts.put(2028, Private(office, drafted)))
    .contains("only writers")
}
