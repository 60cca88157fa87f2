// The guide for one year, as visitors read it.
import icons { Icon }
import router
import ../../share/tax_year
import ../../src/account { Me }
import ../../src/guide { Guide }
import ../../src/review
import ./band_views { BandList }
import ./correction_lists { CorrectionNotes }
import ./layout { Shell, may }
import ./worked_example { WorkedExample }
import ./year_picker { DraftWarning, NoYear, YearPicker }

view GuideScreen(year: Int? = none) at "/" in Shell {
  live me = await Server.account.me()
  live years = await Server.guide.years()
  live found = await Server.guide.for_year(year)

  <main class="flow">
    if @found is some(book) {
      <title>"Income tax by example, {tax_year.label(book.year)}"</title>
      <header>
        <hgroup>
          <h1>"How income tax adds up in {tax_year.label(book.year)}"</h1>
          <p>"Worked examples for income from {tax_year.dates(book.year)}"</p>
        </hgroup>
        <YearPicker years={@years} chosen={book.year} on.choose={router.push("/?year={value}")}/>
        <button class="ghost screen-only" on.click={Window.print()}>
          <Icon name={icons.printer}/>"Print"
        </button>
      </header>
      if book.is_draft { <DraftWarning year={book.year}/> }
      if may(@me, :see_drafts) { <LeftOut year={book.year} is_draft={book.is_draft}/> }
      <div class="book">
        <Reference book={book}/>
        <Entries book={book} may_edit={may(@me, :write_examples)}/>
      </div>
    } else {
      <NoYear heading="No tax year has been published yet"><FirstStep me={@me}/></NoYear>
    }
  </main>
}

// A published year prints the same for everyone, but a draft keeps its warnings.
view LeftOut(year: Int, is_draft: Bool) {
  live found = Server.review.for_year(year)

  some(some(report)) = @found else return
  count = report.misses.count(item => item.is_published)

  if count == 0 { return }
  <p class="alert" class.screen-only={not is_draft}>
    <span>
      "Left out of this year: "
      <a href="/review?year={year}">
        {count.with_noun("example that misses its point", "examples that miss their point")}
      </a>
    </span>
  </p>
}

view Reference(book: Guide) {
  <aside>
    <div>
      <h2>"Bands and rates"</h2>
      <p class="muted">"Each rate applies only to the dollars that fall in its band."</p>
      <BandList scale={book.rates.scale}/>
      if not book.rates.source.is_blank() {
        <small class="muted">"Source: {book.rates.source}"</small>
      }
    </div>
    if book.entries.size > 1 {
      <div class="contents screen-only">
        <h2>"Examples"</h2>
        for entry in book.entries {
          <a href="#example-{entry.number}">
            <span class="muted">"{entry.number}"</span>{entry.wording.title}
          </a>
        }
      </div>
    }
  </aside>
}

view Entries(book: Guide, may_edit: Bool) {
  <div class="entries">
    for entry in book.entries {
      <WorkedExample
        id="example-{entry.number}"
        wording={entry.wording}
        income={entry.income}
        scale={book.rates.scale}
        year={book.year}
        is_draft={book.is_draft}
        year_before={book.year_before}
      >
        "Example {entry.number}"

        // A printed sheet may be parted from the warning on the first one.
        if book.is_draft { <span class="badge warning">"Draft rates"</span> }
        if may_edit {
          <a class="end screen-only" href="/examples/{entry.number}?year={book.year}">"Manage"</a>
        }
      </WorkedExample>
    }
    if book.entries.is_empty() {
      <p class="empty">"There are no examples for this year yet."</p>
    } else {
      <small class="muted">
        "The people in these examples are invented. Each band's tax is rounded to the nearest cent before it's added up. Levies and tax credits aren't included."
      </small>
    }
    <CorrectionNotes notes={book.corrections} year={book.year}/>
  </div>
}

view FirstStep(me: Me?) {
  if may(me, :manage_people) {
    <p>"Invite technical staff to enter the rates, and writers to add the examples."</p>
    <a class="button primary" href="/people">"Invite people"</a>
  } else if may(me, :change_rates) {
    <p>"Enter a year's bands and rates, and publish it when they're settled."</p>
    <a class="button primary" href="/years">"Go to the rates"</a>
  } else if may(me, :write_examples) {
    <p>"You can write examples while technical staff prepare the rates."</p>
    <a class="button primary" href="/examples">"Go to the examples"</a>
  } else {
    <p>"The guide will be here once its first rates are out."</p>
  }
}
