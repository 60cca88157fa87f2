// Writers keep the worked examples, and decide which are ready for visitors.
import calls { Edit, Seen }
import server/backend { User }
import ../share/figures { Income }
import ../share/wording { Wording }
import ./access
import ./incomes
import ./state { State }

// What a writer enters. `income` is the usual one, for years that haven't been given their own.
pub data Details { wording: Wording, income: Income }

pub data Example { number: Int, details: Details, is_published: Bool }

fn shown(number: Int, saved: state.Example) -> Example {
  details = Details { wording: saved.wording, income: saved.usual_income }
  Example { number, details, is_published: saved.is_published }
}

export query one(user: User, db: State, number: Int) -> Example {
  shown(number, access.example(db, user, number, :see_drafts))
}

// Returns the new example's number.
export mutation add(user: User, edit db: State, details: Details) -> Int {
  access.permit(user, :write_examples)
  db.last_example_number += 1
  example = state.Example {
    wording: details.wording,
    usual_income: details.income,
    is_published: false,
  }

  db.examples.insert(db.last_example_number, example)
  db.last_example_number
}

export mutation save(user: User, edit db: State, number: Int, change: Edit<Details>) -> Details {
  saved = access.example(db, user, number, :write_examples)
  details = change.over(shown(number, saved).details)
  db.examples.put(number, state.Example {
    ..saved,
    wording: details.wording,
    usual_income: details.income,
  })

  details
}

export mutation set_published(user: User, edit db: State, seen: Seen<Example>, is_published: Bool) {
  number = seen.value.number
  saved = access.example(db, user, number, :write_examples)
  seen.check_unchanged(shown(number, saved))
  db.examples.put(number, state.Example { ..saved, is_published })
}

export mutation delete(user: User, edit db: State, seen: Seen<Example>) {
  number = seen.value.number
  seen.check_unchanged(shown(number, access.example(db, user, number, :write_examples)))
  db.examples.remove(number)
  incomes.forget(edit db, user, number)
}
