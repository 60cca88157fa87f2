// Nobody publishes, withdraws or deletes a year without having seen the latest thing done to it.
import test_tabs { css }
import server/scenarios { TestClient, anonymous, wait }
import ../share/bands { budget_scale, new_scale, old_scale }
import ./guide
import ./history
import ./losses
import ./main { play }
import ./years
import ./helpers/accounts { invited }
import ./helpers/example_calls { set_income }
import ./helpers/offices { budget_office }
import ./helpers/year_calls {
  change_of, delete_year, draft_year, publish_draft, seen_year, withdraw_year,
}

with scenarios, test_tabs

test "a late Publish or Delete is refused if the year was published and withdrawn meanwhile" {
  play(() => {
    ((tama, wiri), (mei, _)) = (budget_office(), invited("mei", :technical))
    seen = seen_year(tama, 2028)
    publish_draft(mei, 2028)
    withdraw_year(mei, 2028)
    expect tama.send(Server.years.publish(seen)) fails e and e.message.contains("has changed")
    expect tama.send(Server.years.delete(seen)) fails e and e.message.contains("has changed")
    expect anonymous().send(Server.guide.for_year(2028)) fails e and e.kind is :not_found
    expect tama.send(Server.history.of_year(2028)).map(it => it.action.name)
      == ["started", "published", "withdrew"]

    fresh = seen_year(tama, 2028)
    set_income(wiri, 1, 2028, 60_000)
    tama.send(Server.years.publish(fresh))
    expect anonymous().send(Server.guide.for_year(2028))?.entries.map(it => it.income) == [60_000]
  })
}

test "a late Withdraw doesn't take down a year that has been published again" {
  play(() => {
    ((tama, _), (mei, _)) = (budget_office(), invited("mei", :technical))
    seen = seen_year(tama, 2027)
    withdraw_year(mei, 2027)
    publish_draft(mei, 2027)
    expect tama.send(Server.years.withdraw(seen)) fails e and e.message.contains("has changed")
    expect not tama.send(Server.years.one(2027)).is_draft
  })
}

test "a colleague's change while the question is open stops the year from being published" {
  play(() => {
    ((tama, _), (mei, _)) = (invited("tama", :technical), invited("mei", :technical))
    draft_year(tama, 2028, old_scale())
    tab = tama.open_tab("/years/2028")
    tab.click("Publish 2027–28")
    _ = mei.send(Server.years.save(2028, change_of(old_scale(), new_scale())))
    wait(15s)
    tab.click("Publish")
    expect tab.has_text(css("body"), "has changed since")
      and tama.send(Server.years.one(2028)).is_draft
  })
}

// ## Any decision, after any change

table Decision | year: Int | button: Str           | answer: Str {
  publish      | 2028      | "Publish 2027–28"     | "Publish"
  delete       | 2028      | "Delete draft"        | "Delete"
  withdraw     | 2027      | "Withdraw to correct" | "Withdraw"
}

// Each of these undoes itself when it's done twice.
type Flip = status | rates | existence

// Does nothing if the year's status doesn't allow it.
fn flip(technical: TestClient, year: Int, what: Flip) {
  scale = if year == 2027 { new_scale() } else { budget_scale() }
  saved = technical.send(Server.years.list()).first_where(it => it.year == year) else {
    if what is :existence { draft_year(technical, year, scale) }
    return
  }

  match (what, saved.is_draft) {
    (:status, true) => publish_draft(technical, year)
    (:status, false) => withdraw_year(technical, year)
    (:existence, true) => delete_year(technical, year)
    (:rates, true) => {
      other = if saved.rates.scale == new_scale() { budget_scale() } else { new_scale() }
      _ = technical.send(Server.years.save(year, change_of(saved.rates.scale, other)))
    }
    else => {}
  }
}

fn history_size(staff: TestClient, year: Int) -> Int {
  staff.send(Server.history.of_year(year)).size
}

test "after any run of up to four actions, a decision is accepted just if none was recorded" {
  set_time_limit(3m)
  play(() => {
    ((tama, wiri), (mei, _)) = (budget_office(), invited("mei", :technical))
    decision = Decision.all[each(0..Decision.all.size)]
    (seen, size_seen) = (seen_year(tama, decision.year), history_size(tama, decision.year))
    set_income(wiri, 1, decision.year, 60_000)
    loss = tama.send(Server.losses.of_year(decision.year))
    for _ in 0..each(0..=4) { flip(mei, decision.year, Flip.all[each(0..Flip.all.size)]) }

    size = history_size(tama, decision.year)
    reply = match decision {
      :publish => tama.post_call(Server.years.publish(seen))
      :delete => tama.post_call(Server.years.delete(seen, loss))
      :withdraw => tama.post_call(Server.years.withdraw(seen))
    }

    expect (reply.status() == 200) == (size == size_seen)
    expect history_size(tama, decision.year) == (if size == size_seen { size + 1 } else { size })
  })
}

type Timing = before_the_press | during_the_question | on_the_way

test "whenever a colleague does and undoes something, the page says so, and then lets them go on" {
  set_time_limit(3m)
  play(() => {
    ((tama, _), (mei, _)) = (budget_office(), invited("mei", :technical))
    (decision, timing) =
      (Decision.all[each(0..Decision.all.size)], Timing.all[each(0..Timing.all.size)])
    what: Flip = if decision is :withdraw { :status } else { each(:status, :rates) }
    tab = tama.open_tab("/years/{decision.year}")
    if timing is not :before_the_press { tab.click(decision.button) }
    if timing is :on_the_way {
      tab.set_network(:late_request(8s), only: decision.name)
      tab.click(decision.answer)
    }

    // With a gap, the page draws the year as it is in between.
    gap = each(0s, 3s)
    for _ in 0..2 {
      flip(mei, decision.year, what)
      wait(gap)
    }

    size = history_size(mei, decision.year)
    wait(3s)

    // A question goes when its button does.
    is_dropped = timing is :during_the_question and what is :status and gap > 0s
    expect tab.has_text(css("body"), "changed before you could answer") == is_dropped
    if timing is :before_the_press or is_dropped { tab.click(decision.button) }
    if timing is not :on_the_way { tab.click(decision.answer) }
    wait(6s)
    expect history_size(mei, decision.year) == size
    expect tab.has_text(css("body"), "has changed")

    // The first change stops a request that's on its way, so they haven't been told of the second.
    tab.set_network(:ok)
    if timing is :on_the_way and gap > 0s { tab.reload() }
    tab.click(decision.button)
    tab.click(decision.answer)
    expect history_size(mei, decision.year) == size + 1
  })
}
