// The writers' work that would go with a year if it were deleted.
import codec
import sha256
import server/backend { User }
import ../share/figures { Income }
import ../share/purpose { Purpose }
import ../share/wording { Wording }
import ./access
import ./facts
import ./state { State }

// The year's incomes and wordings that differ from the usual ones, by example number. The page
// sends this back, so each wording is given by its hash. In full they could be too much for one
// request.
pub data Loss { incomes: Map<Int, Income> = Map(), wordings: Map<Int, Text> = Map() }

export query of_year(user: User, db: State, year: Int) -> Loss {
  claim succeeds == (facts.is_staff(user) and facts.edition(db, year) is not none)
  claim if succeeds { is_loss_of(db, year, result) }

  examples = access.examples(db, user)
  edition = access.edition(db, user, year)
  var loss = Loss {}
  for done, (number, example) in examples {
    invariant every other: Int {
      if any (listed, _) in examples[..done] { listed == other } {
        loss.incomes.get(other) == lost_income(db, year, other)
          and loss.wordings.get(other) == lost_wording(db, year, other)
      } else {
        not loss.incomes.has(other) and not loss.wordings.has(other)
      }
    }

    if edition.own_income(number) is some(own) and own != example.usual_income {
      loss.incomes[number] = own
    }

    if access.stored_wording(db, user, year, number) is some(stored) and stored != example.wording {
      loss.wordings[number] = hash_of(stored)
    }
  }

  loss
}

fn hash_of(wording: Wording) -> Text {
  // A new field won't compile until it's listed here. The sizes say where each text ends.
  Wording { title, purpose: Purpose { aim, target }, story, lesson } = wording
  whole: Text = "{aim.name} {target.name} {title.size} {story.size} {title}{story}{lesson}"
  codec.hex(sha256.sha256(whole))
}

// Whether it has all that the year would lose, and nothing else.
pub spec fn is_loss_of(db: State, year: Int, loss: Loss) -> Bool {
  every number: Int {
    loss.incomes.get(number) == lost_income(db, year, number)
      and loss.wordings.get(number) == lost_wording(db, year, number)
  }
}

spec fn lost_income(db: State, year: Int, number: Int) -> Income? {
  (example, version) = (try db.examples.row(number), try facts.version_in(db, year, number))
  if version.income == example.usual_income { none } else { version.income }
}

spec fn lost_wording(db: State, year: Int, number: Int) -> Text? {
  (example, version) = (try db.examples.row(number), try facts.version_in(db, year, number))
  if version.wording == example.wording { none } else { hash_of(version.wording) }
}
