import tasks
import server/scenarios { anonymous, kill, start }
import ./main { play }
import ./helpers/accounts { invited }
import ./helpers/example_calls { aroha, publish_example, seen_example, told_of }

with scenarios

test "an example starts unpublished, and its number is never used again" {
  play(() => {
    (wiri, _) = invited("wiri", :writer)
    same_call = wiri.with_header("idempotency-key", "first")
    expect same_call.send(Server.examples.add(aroha())) == 1
    kill()
    start([])
    expect same_call.send(Server.examples.add(aroha())) == 1
    expect wiri.send(Server.examples.one(1)) == StaffExample {
      number: 1,
      details: aroha(),
      is_published: false,
      special_incomes: Map(),
      special_wordings: Map(),
    }

    wiri.send(Server.examples.delete(seen_example(wiri, 1)))
    expect wiri.send(Server.examples.add(aroha())) == 2
    expect wiri.send(Server.examples.one(1)) fails e and e.kind is :not_found
  })
}

test "nobody but a writer can change an example, and they're told so" {
  play(() => {
    ((wiri, _), (other, _)) =
      (invited("wiri", :writer), invited("other", each(:reader, :technical, :admin)))
    seen = seen_example(wiri, publish_example(wiri, aroha()))
    replies = [
      other.post_call(Server.examples.add(aroha())),
      other.post_call(Server.examples.save(1, Edit.of(aroha(), Details { ..aroha(), income: 5 }))),
      other.post_call(Server.examples.publish(seen, told_of(wiri, 1))),
      other.post_call(Server.examples.unpublish(seen)),
      other.post_call(Server.examples.delete(seen)),
    ]
    expect replies.all(reply => reply.contains("Only writers can change examples."))
    expect anonymous().send(Server.examples.delete(seen)) fails e and e.kind is :signed_out
  })
}

test "of three writers who save at once, one succeeds, and nobody acts on the old version" {
  play(() => {
    writers = ["wiri", "sina", "kate"].map(name => invited(name, :writer).0)
    seen = seen_example(writers[0], writers[0].send(Server.examples.add(aroha())))
    simulate(only: [], () => {
      replies = tasks.map_index(3, i => {
        writers[i].post_call(Server.examples.save(1, Edit.of(aroha(), Details {
          ..aroha(),
          income: 60_000 + i,
        })))
      })

      expect replies.count(reply => reply.status() == 200) == 1
    })

    expect writers[0].send(Server.examples.publish(seen, told_of(writers[0], 1))) fails e
      and e.code == "changed_elsewhere"
    expect writers[0].send(Server.examples.delete(seen)) fails e and e.code == "changed_elsewhere"
  })
}
