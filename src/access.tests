import calls { Edit }
import server/access_test { Customer }
import server/scenarios { Reply, TestClient, anonymous }
import server/two_worlds
import ../share/bands { Rates, new_scale, old_scale }
import ../share/purpose { Aim }
import ../share/tax_year { Span, TaxYear }
import ../share/wording { Prose, Version, Wording }
import ./corrections
import ./examples { Details }
import ./guide
import ./incomes
import ./main { play }
import ./people
import ./years
import ./helpers/accounts { invited, signed_in }
import ./helpers/example_calls {
  delete_example, details_of, notice_of, publish_example, seen_example, seen_placement, set_income,
  set_published, set_title_in, set_version, version_in,
}
import ./helpers/offices { open_office }
import ./helpers/year_calls { change_of, delete_year, draft_year, publish_year, withdraw_year }

// This fails if a user can see or change what's another's, or use what's only for staff. It finds
// each export by itself. The ones that are listed here are open to visitors.
test "each route keeps users apart" with scenarios {
  set_time_limit(5m)
  access_test.run(play, set_up_users, [
    :shared("/_calls/account/join"),
    :shared("/_calls/reset/*"),
    :shared("/_calls/guide/*"),
  ])
}

// The test above lets a `:shared` route send anything. Each of those below plays a scene twice,
// changing only a secret, and fails if any route then sends an outsider something different.
test "only an admin can tell what someone's email address is" with scenarios {
  set_time_limit(5m)
  two_worlds.run(play, worlds => {
    (admin, (bo, _)) = (signed_in("admin"), invited("bo"))
    _ = worlds.secretly_either(
      owner: admin,
      outsiders: [bo, anonymous()],
      () => admin.post_call(Server.people.invite("Ann", "ann@example.com", :reader)),
      () => admin.post_call(Server.people.invite("Ann", "amy@example.com", :reader)),
    )
    for outsider in [copy bo, anonymous()] { pry_at(outsider, 2029) }
  })
}

test "no route tells a visitor or a reader anything about a draft year" with scenarios {
  set_time_limit(5m)
  two_worlds.run(play, worlds => {
    ((tama, wiri), (rua, _)) = (open_office(), invited("rua"))
    _ = worlds.secretly(owner: tama, outsiders: [rua, anonymous()], () => {
      draft_year(tama, 2029, new_scale())
      set_income(wiri, 1, 2029, 53_501)
      set_title_in(wiri, 1, 2029, "Aroha's tax cut")
      wiri.post_call(Server.incomes.set(seen_placement(wiri, 1, 2029), 53_502))
    })

    for outsider in [copy rua, anonymous()] { pry_at(outsider, 2029) }
  })
}

test "no route tells a visitor or a reader about a draft that comes before a published year"
    with scenarios {
  set_time_limit(5m)
  two_worlds.run(play, worlds => {
    ((tama, _), (rua, _)) = (open_office(), invited("rua"))
    _ = worlds.secretly(owner: tama, outsiders: [rua, anonymous()], () => {
      draft_year(tama, 2026, old_scale())
      tama.post_call(Server.years.save(2026, change_of(old_scale(), new_scale())))
    })

    for outsider in [copy rua, anonymous()] { pry_at(outsider, 2027) }
  })
}

test "no route tells a visitor or a reader about an example that has only been in drafts"
    with scenarios {
  set_time_limit(5m)
  two_worlds.run(play, worlds => {
    ((_, wiri), (rua, _)) = (open_office(), invited("rua"))
    _ = worlds.secretly(owner: wiri, outsiders: [rua, anonymous()], () => {
      hemi = Details { ..details_of("Hemi", :reaches, :second, 20_000), span: Span { first: 2028 } }
      for _ in 0..2 { _ = publish_example(wiri, hemi) }
      wiri.post_call(Server.examples.delete(seen_example(wiri, 3)))
    })

    for outsider in [copy rua, anonymous()] { pry_at(outsider, 2028) }
  })
}

test "no route tells a visitor or a reader who made a correction, or what it replaced"
    with scenarios {
  set_time_limit(5m)
  two_worlds.run(play, worlds => {
    ((_, wiri), (sina, _), (rua, _)) = (open_office(), invited("sina", :writer), invited("rua"))
    _ = worlds.secretly_either(
      owner: wiri,
      outsiders: [rua, anonymous()],
      () => reword_and_undo(wiri, "A slip"),
      () => reword_and_undo(sina, "Another slip"),
    )

    for outsider in [copy rua, anonymous()] { pry_at(outsider, 2027) }
  })
}

// Leaves 2026–27 as it was, but for two corrections.
fn reword_and_undo(writer: TestClient, lesson: Prose) -> Reply {
  was = version_in(writer, 1, 2027)
  set_version(writer, 1, 2027, Version { ..was, wording: Wording { ..was.wording, lesson } })
  set_version(writer, 1, 2027, was)
  writer.post_call(Server.corrections.of_year(2027))
}

// These are the calls that the tests above can't make up for themselves.
fn pry_at(outsider: TestClient, year: Int) {
  _ = outsider.post_call(Server.guide.for_year(year))
  _ = outsider.post_call(Server.years.start(year, Rates { scale: old_scale() }))
  _ = outsider.post_call(Server.years.save(year, change_of(new_scale(), old_scale())))
}

// These list what others may use after `except`, so that a route that's added later is refused too.
const changing_rates = "/_calls/years/* except /_calls/years/list /_calls/years/one"
const changing_examples = """
  /_calls/examples/* /_calls/incomes/* /_calls/wordings/* except /_calls/examples/one
  /_calls/incomes/by_year /_calls/examples/list
  """

const for_staff = """
  /_calls/* except /_calls/guide/* /_calls/account/* /_calls/reset/* /_calls/session
  /_calls/sign_out
  """

// This is called for each of two users, on one server. It shows the first test a call that works
// for each export that the test can't work out by itself.
fn set_up_users(name: Str) -> Customer {
  (user, signed_out, admin) = (invited(name).0, invited("old-{name}").0, signed_in("admin"))
  expect signed_out.post("/_calls/sign_out", "").status() == 204
  ((writer, _), (leaver, leaver_id)) =
    (invited("writer-{name}", :writer), invited("left-{name}", :technical))
  (technical, _) = invited("technical-{name}", :technical)

  // A decision or a correction only works once, so it's tried by staff who have no part in the
  // set-up.
  (idle_technical, _) = invited("spare-{name}", :technical)
  (idle_writer, _) = invited("idle-{name}", :writer)
  first_year = if name == access_test.names[0] { 2020 } else { 2030 }
  use_years(technical, first_year)
  use_examples(writer, first_year + 2)
  correct_example(writer, first_year)
  remove_year(technical, first_year)
  Customer {
    people: [user],
    // They may see every user's data.
    staff: [copy admin, copy writer, copy idle_writer, copy technical, copy idle_technical],
    staff_only: [for_staff],
    refused: [
      (signed_out, "/_calls/account/my_name"),
      (copy writer, "/_calls/people/*"),
      (copy technical, "/_calls/people/*"),
      (copy idle_writer, changing_rates),
      (copy admin, changing_rates),
      (copy idle_technical, changing_examples),
      (copy admin, changing_examples),
    ],
    leavers: [(leaver, admin.new_call(Server.people.set_disabled(leaver_id, true)))],
  }
}

// These leave a published year and a draft, and show the test a call of each kind that works.
fn use_years(technical: TestClient, first: Int) {
  publish_year(technical, first, old_scale())
  publish_year(technical, first + 1, old_scale())
  draft_year(technical, first + 2, old_scale())
  _ = technical.send(Server.years.save(first + 2, change_of(old_scale(), new_scale())))
}

fn remove_year(technical: TestClient, year: Int) {
  withdraw_year(technical, year)
  delete_year(technical, year)
}

fn use_examples(writer: TestClient, year: Int) {
  // Publishing an example names the years that will show it, and the two users' requests have to be
  // alike. So this misses its point in every year until it's mended.
  var details = details_of("Aroha", :reaches, :third, 45_000)
  details.span = Span { first: 2000, last: 2100 }
  set_income(writer, publish_example(writer, details), year, 60_000)
  number = publish_example(writer, details)
  set_version(writer, number, year, Version { wording: details.wording, income: 61_000 })
  set_published(writer, number, false)
  sione = Details { ..details_of("Sione", :fills, :first, 14_000), span: details.span }
  hemi = Details { ..details_of("Hemi", :just_enters, :top, 180_500), span: details.span }
  _ = writer.send(Server.examples.save(number, Edit.of(details, sione)))
  _ = writer.send(Server.examples.save(number, Edit.of(sione, hemi)))
}

// Makes each kind of correction. Its span keeps it to this user's two published years.
fn correct_example(writer: TestClient, first: TaxYear) {
  was = Details {
    ..details_of("Priya", :reaches, :third, 48_500),
    span: Span { first, last: first + 1 },
  }

  number = publish_example(writer, was)
  var now = copy was
  now.wording.title = "Priya's bonus"
  ticked = Map.of([first, first + 1], year => (Int(year), was.wording))
  notice = notice_of(writer, number, it => { it.details = now })
  _ = writer.send(Server.examples.save(number, Edit.of(was, now), ticked, notice))

  set_income(writer, number, first, 49_000)
  for (aim, income) in [(Aim.just_enters, 49_000), (Aim.fills, 70_000)] {
    set_version(writer, number, first, Version {
      wording: details_of("Priya", aim, :third, income).wording,
      income,
    })
  }

  for is_published in [false, true] { set_published(writer, number, is_published) }
  delete_example(writer, number)
}
