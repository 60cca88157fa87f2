// An example as it's being written, checked against every year.
import editing { Draft }
import ../../share/tax_year { Span }
import ../../share/wording { Wording }
import ../../src/example_years { Setting }
import ../../src/examples { Details }
import ../../src/guide { YearChoice }
import ./standings { Standing }
import ./worked_example { WorkedExample }
import ./year_picker { OutsideSpan, YearPicker }

pub view Preview(details: Draft<Details>, settings: List<Setting>) {
  var year: Int? = none
  live span = details.span.value() else Span {}
  live its_years = settings.filter(it => @span.has(it.year))

  live reached = @its_years.filter(it => it.own_wording is none)

  // It opens where what's typed will show. A published year comes first, so that a draft's limits
  // don't find their way into a new example's income, which visitors will see.
  live chosen = settings.first_where(it => it.year == @year)
    else @reached.first_where(it => not it.is_draft)
    else @reached.first()
    else @its_years.first()
    else settings.first()

  <div class="stack">
    if @chosen is some(setting) {
      choices = settings.map(it => YearChoice { year: it.year, is_draft: it.is_draft })
      <YearPicker years={choices} chosen={setting.year} on.choose={@year = value}/>
      if as_typed(details.wording) is some(usual) {
        income = details.income.value()
        years = settings.map(it => standings.of_setting(it, usual, income, @span))
        standing = standings.of_setting(setting, usual, income, @span)
        if income is not none and not @its_years.is_empty() { <MissedYears years={years}/> }
        if not standing.is_in_span { <OutsideSpan year={standing.year}/> }
        <InYear standing={standing} years={years}>{caption(setting)}</InYear>
      } else {
        <Unfillable/>
      }
    } else {
      <p class="empty">"There will be a preview here once a year's rates have been entered."</p>
    }
  </div>
}

pub view Unfillable() {
  <p class="empty">"The top band has no limit, so no income fills it."</p>
}

// This is none if its purpose can't be.
pub fn as_typed(wording: Draft<Wording>) -> Wording? {
  Wording {
    title: wording.title.value() else "Untitled",
    purpose: try wording.purpose.value(),
    story: wording.story.value() else "",
    lesson: wording.lesson.value() else "",
  }
}

fn caption(setting: Setting) -> Str {
  match (setting.own_wording, setting.own_income) {
    (none, none) => "Preview"
    (none, some(_)) => "Preview, with this year's own income"
    (some(_), none) => "Preview, with this year's own wording"
    (some(_), some(_)) => "Preview, with this year's own wording and income"
  }
}

// `years` has them all, for the comparison.
pub view InYear(standing: Standing, years: List<Standing>, children: view()) {
  Standing { year, is_draft, scale, wording, .. } = standing

  <p class="working-range">
    "Incomes that work in {tax_year.label(year)}: "
    <strong>{wording.purpose.incomes(scale)?.phrase() else "none"}</strong>
  </p>
  if standing.income is some(income) {
    <WorkedExample
      wording={wording}
      income={income}
      scale={scale}
      year={year}
      is_draft={is_draft}
      year_before={standings.year_before(years, year)}
    >
      children()
      if is_draft { <span class="badge warning">"Draft rates"</span> }
    </WorkedExample>
  } else {
    <p class="empty">"Enter an income to see it worked out."</p>
  }
}

view MissedYears(years: List<Standing>) {
  missed = years.filter(it => it.is_in_span and not it.makes_its_point()).map(it => it.year)

  if missed.is_empty() {
    <p class="alert success">"It makes its point in every year."</p>
  } else {
    <p class="alert warning">"It misses its point in {tax_year.labels(missed)}."</p>
  }
}
