// One example, worked out for a chosen year, with how it fares in all the others.
import calls
import router
import widgets/dialog
import ../../share/figures { dollars }
import ../../share/tax_year
import ../../src/account
import ../../src/example_years { Placement }
import ../../src/examples { StaffExample }
import ../../src/incomes
import ./badges { PublishedBadge }
import ./correction_question { CorrectionDialog, Question, correction_question }
import ./layout { Shell, may }
import ./remedy { Remedy }
import ./standings { Standing }
import ./worked_example { WorkedExample }
import ./year_picker { OutsideSpan }

view ExampleScreen(number: Int, year: Int? = none) at "/examples/{number}" in Shell {
  live me = await Server.account.me()
  live example = await Server.examples.one(number)
  live placements = await Server.incomes.by_year(number)
  live chosen = @placements.first_where(it => year is none or it.year == year)
  live years = standings.of_placements(@placements, @example)
  live wording =
    @years.first_where(it => it.year == @chosen?.year)?.wording else @example.details.wording

  // Another year may become the newest while a writer is mending this one.
  task stay_with_year {
    run while year is none and @chosen is not none

    if @chosen is some(placement) { router.replace("/examples/{number}?year={placement.year}") }
  }

  <title>{@wording.title}</title>
  <main class="flow">
    <header>
      <h1>"Example {number} " <PublishedBadge is_published={@example.is_published}/></h1>
      if may(@me, :write_examples) { <Decisions example={@example} years={@years}/> }
    </header>
    if @chosen is some(placement) {
      <div class="with-aside">
        <div class="stack">
          if placement.is_in_span {
            <MissWarning placement={placement}/>
          } else {
            <OutsideSpan year={placement.year}/>
          }
          <WorkedExample
            wording={@wording}
            income={placement.income}
            scale={placement.scale}
            year={placement.year}
            is_draft={placement.is_draft}
            year_before={standings.year_before(@years, placement.year)}
          >
            "Worked out for {tax_year.label(placement.year)}"
            if placement.is_draft { <span class="badge warning">"Draft rates"</span> }
          </WorkedExample>
        </div>
        <aside class="stack">
          <div class="card">
            <Remedy
              placement={placement}
              wording={@wording}
              is_published={@example.is_published}
              may_mend={may(@me, :write_examples)}
              from={:example}
            />
          </div>
          <YearByYear example={@example} placements={@placements} chosen={placement.year}/>
        </aside>
      </div>
    } else if year is not none {
      <div class="empty">
        <p>"That tax year isn't in the guide."</p>
        <a href="/examples/{number}">"Go to the newest year"</a>
      </div>
    } else {
      <p class="empty">
        "“{@wording.title}” will be worked out once a year's rates have been entered."
      </p>
    }
  </main>
}

view MissWarning(placement: Placement) {
  Placement { purpose, scale, income, year, .. } = placement

  if purpose.is_met(scale, income) { return }
  <p class="alert danger">
    "This misses its point in {tax_year.label(year)}, so that year's guide leaves it out. {purpose.why_missed(scale, income)}"
  </p>
}

view YearByYear(example: StaffExample, placements: List<Placement>, chosen: Int) {
  <div class="years">
    <h2>"Year by year"</h2>
    for it in placements key it.year {
      <a href="/examples/{it.number}?year={it.year}" aria-current={if it.year == chosen { "true" }}>
        <strong>{tax_year.label(it.year)}</strong>
        <span class="muted income">{dollars(it.income)}</span>
        if not it.is_in_span {
          <span class="status">"Not in this year"</span>
        } else if it.purpose.is_met(it.scale, it.income) {
          <span class="status success">"Makes its point"</span>
        } else {
          <span class="status danger">"Misses"</span>
        }
        if example.special_wordings.has(it.year) {
          <small class="muted special-wording">"Wording differs from the usual"</small>
        }
      </a>
    }
  </div>
}

view Decisions(example: StaffExample, years: List<Standing>) {
  live decision = calls.deciding_on(example)
  live asking = correction_question()
  live title = example.details.wording.title
  live removals = standings.effects_of_removing(years, example.is_published)

  fn publish() {
    told = standings.effects_of_publishing(years)
    question = Question { title: "Publish “{@title}”?", accept: "Publish example", told }
    _ = await @asking.ask_then(
      question,
      notice => await Server.examples.publish(@decision.seen, notice),
    )
  }

  fn unpublish() {
    question = Question {
      title: "Unpublish “{@title}”?",
      accept: "Unpublish example",
      told: @removals,
    }

    _ = await @asking.ask_then(
      question,
      notice => await Server.examples.unpublish(@decision.seen, notice),
    )
  }

  fn delete() {
    question = Question {
      title: "Delete “{@title}”?",
      accept: "Delete example",
      told: @removals,
      detail: "It will be gone from every year of the guide.",
      is_destructive: true,
    }

    // This asks even if it isn't a correction.
    if question.told.is_empty()
        and not await dialog.confirm(
          question.title,
          question.detail,
          accept: question.accept,
          is_destructive: true,
        ) {
      return
    }

    if await @asking.ask_then(
      question,
      notice => await Server.examples.delete(@decision.seen, notice),
    ) {
      router.replace("/examples")
    }
  }

  <CorrectionDialog asking={@asking}/>
  <button class="ghost" on.click={await delete()}>"Delete"</button>
  <a class="button" href="/examples/{example.number}/edit">"Edit"</a>
  <button
    class.primary={not example.is_published}
    on.click={if example.is_published { await unpublish() } else { await publish() }}
  >
    if example.is_published { "Unpublish" } else { "Publish" }
  </button>
}
