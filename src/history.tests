import server/scenarios
import ../share/bands { new_scale, old_scale }
import ./main { play }
import ./years
import ./helpers/accounts { invited }
import ./helpers/year_calls { change_of, publish_year, seen_year, withdraw_year }

test "each change is recorded under its year, and a save that changes nothing isn't"
    with scenarios {
  play(() => {
    ((tama, _), (mei, _)) = (invited("tama", :technical), invited("mei", :technical))
    publish_year(tama, 2026, old_scale())
    publish_year(tama, 2027, old_scale())
    withdraw_year(mei, 2027)
    _ = mei.send(Server.years.save(2027, change_of(old_scale(), old_scale())))
    _ = mei.send(Server.years.save(2027, change_of(old_scale(), new_scale())))
    tama.send(Server.years.delete(seen_year(tama, 2027)))

    entries = tama.send(Server.history.of_year(2027))
    expect entries.map(entry => "{entry.name} {entry.action.name}")
      == ["tama started", "tama published", "mei withdrew", "mei changed", "tama deleted"]
    expect entries[2].rates.scale == old_scale() and entries[3].rates.scale == new_scale()
    expect invited("rua").0.send(Server.history.of_year(2027)) fails e and e.kind is :forbidden
  })
}
