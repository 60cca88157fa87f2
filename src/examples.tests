import tasks
import server/scenarios { TestClient, anonymous, kill, start }
import ../share/correction { Effect }
import ../share/purpose { Aim, Purpose, Target }
import ../share/wording { Title, Version }
import ./main { play }
import ./people { invited }
import ./years { Year }

with scenarios

pub fn details_of(title: Title, aim: Aim, target: Target, income: Income) -> Details {
  wording = Wording {
    title,
    purpose: Purpose { aim, target },
    story: "In the [year] tax year, their taxable income is [income].",
    lesson: "Only the [income in band] above [threshold] is taxed at [band rate].",
  }

  Details { wording, income }
}

// $50,000 is in the third band of the old scale, and the second of the new one.
pub fn aroha() -> Details { details_of("Aroha's pay rise", :reaches, :third, 50_000) }

pub fn seen_example(staff: TestClient, number: Int) -> Seen<Example> {
  Seen.of(staff.send(Server.examples.one(number)))
}

// What a writer would send with a change that makes this of the example. It's none if no published
// year would read differently.
pub fn notice_of(staff: TestClient, number: Int, change: fn(edit Example)) -> Notice? {
  was = staff.send(Server.examples.one(number))
  var now = copy was, told = Map<Int, Effect>()
  change(edit now)
  for year in staff.send(Server.years.list()).filter(it => not it.is_draft) {
    (before, after) = (read_in(was, year), read_in(now, year))
    if before == after { continue }
    told[year.year] = if after is some(version) { :shown(version.income) } else { :removed }
  }

  if told.is_empty() { none } else { Notice { told, reason: "A test" } }
}

fn read_in(example: Example, year: Year) -> Version? {
  wording = example.own_wordings.get(year.year) else example.details.wording
  income = example.own_incomes.get(year.year) else example.details.income
  is_shown = example.is_published
    and example.details.span.has(year.year)
    and wording.purpose.is_met(year.rates.scale, income)
  if is_shown { Version { wording, income } } else { none }
}

pub fn told_of(staff: TestClient, number: Int, is_published: Bool = true) -> Notice? {
  notice_of(staff, number, it => { it.is_published = is_published })
}

pub fn set_published(writer: TestClient, number: Int, is_published: Bool) {
  (seen, notice) = (seen_example(writer, number), told_of(writer, number, is_published))
  if is_published {
    writer.send(Server.examples.publish(seen, notice))
  } else {
    writer.send(Server.examples.unpublish(seen, notice))
  }
}

pub fn delete_example(writer: TestClient, number: Int) {
  writer.send(Server.examples.delete(seen_example(writer, number), told_of(writer, number, false)))
}

// Returns its number.
pub fn publish_example(writer: TestClient, details: Details) -> Int {
  number = writer.send(Server.examples.add(details))
  set_published(writer, number, true)
  number
}

test "an example starts unpublished, and its number is never used again" {
  play(() => {
    (wiri, _) = invited("wiri", :writer)
    same_call = wiri.with_header("idempotency-key", "first")
    expect same_call.send(Server.examples.add(aroha())) == 1
    kill()
    start([])
    expect same_call.send(Server.examples.add(aroha())) == 1
    expect wiri.send(Server.examples.one(1)) == Example {
      number: 1,
      details: aroha(),
      is_published: false,
      own_incomes: Map(),
      own_wordings: Map(),
    }

    wiri.send(Server.examples.delete(seen_example(wiri, 1)))
    expect wiri.send(Server.examples.add(aroha())) == 2
    expect wiri.send(Server.examples.one(1)) fails e and e.kind is :not_found
  })
}

test "nobody but a writer can change an example, and they're told so" {
  play(() => {
    ((wiri, _), (other, _)) =
      (invited("wiri", :writer), invited("other", each(:reader, :technical, :admin)))
    seen = seen_example(wiri, publish_example(wiri, aroha()))
    replies = [
      other.post_call(Server.examples.add(aroha())),
      other.post_call(Server.examples.save(1, Edit.of(aroha(), Details { ..aroha(), income: 5 }))),
      other.post_call(Server.examples.publish(seen, told_of(wiri, 1))),
      other.post_call(Server.examples.unpublish(seen)),
      other.post_call(Server.examples.delete(seen)),
    ]
    expect replies.all(reply => reply.contains("Only writers can change examples."))
    expect anonymous().send(Server.examples.delete(seen)) fails e and e.kind is :signed_out
  })
}

test "of three writers who save at once, one succeeds, and nobody acts on the old version" {
  play(() => {
    writers = ["wiri", "sina", "kate"].map(name => invited(name, :writer).0)
    seen = seen_example(writers[0], writers[0].send(Server.examples.add(aroha())))
    simulate(only: [], () => {
      replies = tasks.map_index(3, i => {
        writers[i].post_call(Server.examples.save(1, Edit.of(aroha(), Details {
          ..aroha(),
          income: 60_000 + i,
        })))
      })

      expect replies.count(reply => reply.status() == 200) == 1
    })

    expect writers[0].send(Server.examples.publish(seen, told_of(writers[0], 1))) fails e
      and e.code == "changed_elsewhere"
    expect writers[0].send(Server.examples.delete(seen)) fails e and e.code == "changed_elsewhere"
  })
}
