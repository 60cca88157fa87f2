// Colleagues who have all opened the same year and example act at once. Their replies, and what's
// then saved, have to be what a plain model gives for some order of their calls.
import calls { Edit }
import tasks
import server/scenarios { TestClient, wait }
import ../share/bands { Scale, scale_of }
import ../share/correction { Effect, Notice }
import ../share/figures { Income }
import ./corrections
import ./examples { Details }
import ./history
import ./incomes
import ./main { play }
import ./years
import ./helpers/accounts { invited }
import ./helpers/example_calls { aroha, publish_example, seen_example, seen_placement, told_of }
import ./helpers/year_calls { change_of, draft_year, publish_draft, seen_year }

with scenarios

type Move =
  | save_rates
  | publish
  | withdraw
  | delete_year
  | save_example
  | unpublish_example
  | delete_example
  | mend

// ## The model

// Each colleague saves figures of their own, so a version says whose were kept. 0 is the original.
// `fixed_by` says whose usual income a year was fixed at, until it's mended.
data ModelYear { version: Int = 0, is_draft: Bool, mended_by: Int? = none, fixed_by: Int? = none }
data ModelExample { version: Int = 0, is_published: Bool = true }

data Model {
  year: ModelYear?,
  example: ModelExample?,
  history: List<Text> = [],
  corrections: List<Text> = [],
}

// The example makes its point with anyone's figures.
fn Model.is_shown(self) -> Bool { @year?.is_draft == false and @example?.is_published == true }

// Returns whether the move is accepted from someone whose screen still shows `saw`.
fn Model.accepts(edit self, saw: Model, who: Int, move: Move) -> Bool {
  same_year = @year?.version == saw.year?.version and @year?.is_draft == saw.year?.is_draft
  same_income = @year?.mended_by == saw.year?.mended_by
  is_accepted = match move {
    :save_rates => @year?.version == saw.year?.version and @year?.is_draft == true
    :publish => @history == saw.history and @year?.is_draft == true
    :delete_year => @history == saw.history and @year?.is_draft == true and same_income
    :withdraw => @history == saw.history and @year?.is_draft == false
    :save_example => @example?.version == saw.example?.version
    :unpublish_example | :delete_example =>
      @example == saw.example and same_income and @is_shown() == saw.is_shown()
    :mend => same_year
      and same_income
      and @example?.version == saw.example?.version
      and @is_shown() == saw.is_shown()
  }

  if is_accepted { @apply(who, move) }
  is_accepted
}

fn Model.apply(edit self, who: Int, move: Move) {
  if @is_shown() and move is :unpublish_example | :delete_example | :mend {
    @corrections.push("wiri{who}")
  }

  match move {
    :save_rates => @year = @year.map(it => ModelYear { ..it, version: who })
    :publish | :withdraw => @year = @year.map(it => ModelYear { ..it, is_draft: move is :withdraw })
    :delete_year => @year = none
    :save_example => @example = @example.map(it => ModelExample { ..it, version: who })
    :unpublish_example => @example = @example.map(it => ModelExample { ..it, is_published: false })
    :delete_example => {
      @example = none
      @year = @year.map(it => ModelYear { ..it, mended_by: none, fixed_by: none })
    }
    :mend => @year = @year.map(it => ModelYear { ..it, mended_by: who, fixed_by: none })
  }

  if edit @year is some(year) and @example is some(example) {
    is_free = year.mended_by is none and year.fixed_by is none
    if is_free and not year.is_draft and example.is_published { year.fixed_by = example.version }
  }

  if recorded_as(move) is some(action) { @history.push("tama{who} {action}") }
}

table recorded_as(move: Move) -> Str? {
  :save_rates  => "changed"
  :publish     => "published"
  :withdraw    => "withdrew"
  :delete_year => "deleted"
  else         => none
}

// Who was accepted, and what was left.
data Outcome { accepted: List<Bool>, left: Model }

fn outcome_in_order(is_draft: Bool, moves: [Move], order: [Int]) -> Outcome {
  year = ModelYear { is_draft, fixed_by: if is_draft { none } else { 0 } }
  saw = Model { year, example: ModelExample {} }
  var left = copy saw, accepted = List.filled(moves.size, false)
  for at in order { accepted[at] = left.accepts(saw, at + 1, moves[at]) }
  Outcome { accepted, left }
}

// ## The server

// Each racer needs both roles.
data Desk { technical: TestClient, writer: TestClient }

fn scale_by(who: Int) -> Scale { scale_of([(14_000 + who, 10.5), (48_000, 17.5)], 30) }
fn details_by(who: Int) -> Details { Details { ..aroha(), income: 50_000 + who } }

// Sets up a new year and example, and makes the three moves on them, `gap` apart.
fn race(desks: [Desk], year: Int, is_draft: Bool, moves: [Move], gap: Duration) -> Outcome {
  Desk { technical, writer } = desks[0]
  draft_year(technical, year, scale_by(0))
  if not is_draft { publish_draft(technical, year) }
  number = publish_example(writer, details_by(0))
  (rates, example) = (seen_year(technical, year), seen_example(writer, number))
  (placement, removal) = (seen_placement(writer, number, year), told_of(writer, number, false))

  replies = tasks.map_index(3, at => {
    (who, tama, wiri) = (at + 1, desks[at].technical, desks[at].writer)
    if gap > 0s { wait(gap * at) }
    match moves[at] {
      :save_rates => tama.post_call(Server.years.save(year, change_of(scale_by(0), scale_by(who))))
      :publish => tama.post_call(Server.years.publish(rates))
      :withdraw => tama.post_call(Server.years.withdraw(rates))
      :delete_year => tama.post_call(Server.years.delete(rates))
      :save_example =>
        wiri.post_call(Server.examples.save(number, Edit.of(details_by(0), details_by(who))))
      :unpublish_example => wiri.post_call(Server.examples.unpublish(example, removal))
      :delete_example => wiri.post_call(Server.examples.delete(example, removal))
      :mend => {
        notice = Notice {
          told: Map.of([year], it => (it, Effect.shown(60_000 + who))),
          reason: "A race",
        }

        wiri.post_call(
          Server.incomes.set(placement, 60_000 + who, if is_draft { none } else { notice })
        )
      }
    }
  })

  expect replies.all(reply => reply.status() == 200 or 400 <= reply.status() < 500)
  accepted = replies.map(reply => reply.status() == 200)
  Outcome { accepted, left: read_back(writer, year, number, set_up: if is_draft { 1 } else { 2 }) }
}

fn saved_by(income: Income?, base: Int) -> Int? {
  who = (try income) - base
  if 0 <= who <= 3 { who } else { none }
}

// `set_up` is how many history entries came before the race.
fn read_back(writer: TestClient, year: Int, number: Int, set_up: Int) -> Model {
  settings = writer.send(Server.incomes.settings(number))
  own_income = settings.first_where(it => it.year == year)?.own_income
  (years, examples) = (writer.send(Server.years.list()), writer.send(Server.examples.list()))
  Model {
    year: years.first_where(it => it.year == year).map(it => ModelYear {
      version: it.rates.scale.lower[0].up_to - 14_000,
      is_draft: it.is_draft,
      mended_by: saved_by(own_income, 60_000),
      fixed_by: saved_by(own_income, 50_000),
    }),
    example: examples
      .first_where(it => it.number == number)
      .map(it => ModelExample { version: it.usual_income - 50_000, is_published: it.is_published }),
    history: writer.send(Server.history.of_year(year))[set_up..]
      .map(it => "{it.name} {it.action.name}"),

    // The oldest is from publishing the example, if the year was published first.
    corrections: writer.send(Server.corrections.of_year(year))
      .reversed()[set_up - 1..]
      .map(it => it.name),
  }
}

fn three_desks() -> List<Desk> {
  [1, 2, 3].map(who => Desk {
    technical: invited("tama{who}", :technical).0,
    writer: invited("wiri{who}", :writer).0,
  })
}

// A simulation only samples the orders in which calls arrive, so this one goes through them all.
test "any three moves, in every order, end as the model says" {
  set_time_limit(5m)
  play(() => {
    (desks, is_draft, first) = (three_desks(), each(true, false), each(0..Move.all.size))
    var year = 2000
    for second in Move.all {
      for third in Move.all {
        moves = [Move.all[first], second, third]
        year += 1
        expect race(desks, year, is_draft, moves, gap: 100ms)
          == outcome_in_order(is_draft, moves, [0, 1, 2])
      }
    }
  })
}

test "any three moves at once end as they would in some order" {
  set_time_limit(5m)
  orders = [[0, 1, 2], [0, 2, 1], [1, 0, 2], [1, 2, 0], [2, 0, 1], [2, 1, 0]]
  play(() => {
    (desks, is_draft, first) = (three_desks(), each(true, false), each(0..Move.all.size))
    simulate(only: [], () => {
      var year = 2000
      for second in first..Move.all.size {
        for third in second..Move.all.size {
          moves = [first, second, third].map(at => Move.all[at])
          year += 1
          possible = orders.map(order => outcome_in_order(is_draft, moves, order))
          expect possible.has(race(desks, year, is_draft, moves, gap: 0s))
        }
      }
    })
  })
}
