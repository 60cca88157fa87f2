import tasks
import server/scenarios { anonymous, kill }
import ../share/bands { blended_scale, new_scale, old_scale }
import ./main { play }
import ./people
import ./helpers/accounts { invited, signed_in }
import ./helpers/year_calls { change_of, draft_year, publish_year, seen_year, withdraw_year }

with scenarios

test "a year is drafted, published, withdrawn, corrected and deleted" {
  play(() => {
    (tama, _) = invited("tama", :technical)
    correction = Server.years.save(2027, change_of(old_scale(), new_scale()))
    publish_year(tama, 2027, old_scale())
    expect tama.send(correction) fails e and e.message.contains("Withdraw it")
    expect tama.send(Server.years.delete(seen_year(tama, 2027))) fails e
      and e.message.contains("Withdraw")

    withdraw_year(tama, 2027)
    _ = tama.send(correction)
    expect tama.send(Server.years.list())
      == [Year { year: 2027, is_draft: true, rates: Rates { scale: new_scale() }, revision: 4 }]
    tama.send(Server.years.delete(seen_year(tama, 2027)))
    expect tama.send(Server.years.list()).is_empty()
  })
}

test "starting a year again doesn't replace it" {
  play(() => {
    (tama, _) = invited("tama", :technical)
    publish_year(tama, 2027, old_scale())
    draft_year(tama, 2028, old_scale())
    expect draft_year(tama, each(2027, 2028), new_scale()) fails e
      and e.message.contains("already been started")
  })
}

test "nobody but technical staff can change a year, and they're told so" {
  play(() => {
    ((tama, _), (other, _)) =
      (invited("tama", :technical), invited("other", each(:reader, :writer, :admin)))
    publish_year(tama, 2027, old_scale())
    draft_year(tama, 2028, old_scale())
    replies = [
      other.post_call(Server.years.start(2029, Rates { scale: new_scale() })),
      other.post_call(Server.years.save(2028, change_of(old_scale(), new_scale()))),
      other.post_call(Server.years.publish(seen_year(tama, 2028))),
      other.post_call(Server.years.withdraw(seen_year(tama, 2027))),
      other.post_call(Server.years.delete(seen_year(tama, 2028))),
    ]
    expect replies.all(reply => reply.contains("Only technical staff can change rates."))
    expect anonymous().send(Server.years.one(2028)) fails e and e.kind is :signed_out
  })
}

test "the server refuses bands that overlap, or a rate that can't be, however they're sent" {
  play(() => {
    (tama, _) = invited("tama", :technical)
    body = `{"year":2027,"rates":{"scale":{"lower":[{"up_to":500,"rate":10},{"up_to":900,"rate":20}],"top_rate":33}}}`
    for (right, wrong) in [("900", "500"), ("500", "0"), ("33", "101"), ("33", "-1")] {
      expect tama.post("/_calls/years/start", body.replace(right, wrong)).status() == 400
    }

    expect tama.post("/_calls/years/start", body).status() == 200
  })
}

test "if one person saves while another publishes, only rates that were seen go out" {
  play(() => {
    ((tama, _), (mei, _)) = (invited("tama", :technical), invited("mei", :technical))
    draft_year(tama, 2028, old_scale())
    seen = seen_year(tama, 2028)
    simulate(only: [], () => {
      replies = tasks.map_index(2, i => {
        if i == 0 { return tama.post_call(Server.years.publish(seen)) }
        mei.post_call(Server.years.save(2028, change_of(old_scale(), new_scale())))
      })

      expect replies.count(reply => reply.status() == 200) == 1
      year = tama.send(Server.years.one(2028))
      expect year.rates.scale == (if year.is_draft { new_scale() } else { old_scale() })
    })
  })
}

test "a screen that's out of date can't save over, publish or delete a colleague's change" {
  play(() => {
    (tama, _) = invited("tama", :technical)
    draft_year(tama, 2028, old_scale())
    seen = seen_year(tama, 2028)
    _ = tama.send(Server.years.save(2028, change_of(old_scale(), new_scale())))
    late_save = Server.years.save(2028, change_of(old_scale(), blended_scale()))
    expect tama.send(late_save) fails e and e.code == "changed_elsewhere"
    expect tama.send(Server.years.publish(seen)) fails e and e.code == "changed_elsewhere"
    expect tama.send(Server.years.delete(seen)) fails e and e.code == "changed_elsewhere"
  })
}

test "a crash while publishing leaves the year whole, and it's there after a restart" {
  play(() => {
    (tama, _) = invited("tama", :technical)
    draft_year(tama, 2028, blended_scale())
    publishing = Server.years.publish(seen_year(tama, 2028))
    same_call = tama.with_header("idempotency-key", "publish-2028")
    _ = simulate(() => same_call.post_call(publishing))
    same_call.send(publishing)
    kill()
    scenarios.start([])
    expect tama.send(Server.years.list()) == [
      Year { year: 2028, is_draft: false, rates: Rates { scale: blended_scale() }, revision: 2 },
    ]
  })
}

test "someone who has been moved out of the technical staff can't finish a change" {
  play(() => {
    (tama, tama_id) = invited("tama", :technical)
    draft_year(tama, 2028, old_scale())
    publishing = Server.years.publish(seen_year(tama, 2028))
    signed_in("admin").send(Server.people.set_role(tama_id, :reader))
    expect tama.send(publishing) fails e and e.kind is :forbidden
    expect tama.send(Server.years.one(2028)) fails e and e.kind is :forbidden
  })
}
