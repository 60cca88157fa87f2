// These tests break each rule in `State.rules` on purpose. The mutations never do, so nothing else
// would notice if a rule were weakened or removed.
import ../share/bands { Scale }
import ../share/figures { Rate }

fn flat(rate: Rate) -> Edition {
  Edition { rates: Rates { scale: Scale { lower: [], top_rate: rate } } }
}

// Returns the rule that stops Ann from making this edit in the given role, or "" if none does.
fn broken_rule(role: Role, make_edit: fn(edit State)) -> Text {
  var before = State {}
  before.published.insert(2027, flat(20))
  var after = copy before, tx = saved_state.fake_tx("ann", Moment.epoch(), role.rank())
  make_edit(edit after)
  saved_state.run_rules(before, after, edit tx)
  if tx.broken_rule is some(rule) { "{rule.text()}" } else { "" }
}

test "only an admin can set someone else's name" {
  expect broken_rule(:reader, db => db.names.put("ann", "Ann")) == ""
  expect broken_rule(:admin, db => db.names.put("bo", "Bo")) == ""
  expect broken_rule(:technical, db => db.names.put("bo", "Bo")).contains("only an admin")
}

test "only technical staff can change rates" {
  role: Role = each(:reader, :writer, :admin)
  expect broken_rule(role, db => db.published.put(2027, flat(25))).contains("only technical")
  expect broken_rule(role, db => db.published.remove(2027)).contains("only technical")
}
