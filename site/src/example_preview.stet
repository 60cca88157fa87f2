// An example as it's being written, checked against every year.
import editing { Draft }
import ../../share/comparison { YearBefore }
import ../../share/figures { Income }
import ../../share/purpose { Purpose }
import ../../share/tax_year { Span }
import ../../share/wording { Wording }
import ../../src/examples { Details }
import ../../src/guide { YearChoice }
import ../../src/incomes { Setting }
import ./worked_example { WorkedExample }
import ./year_picker { OutsideSpan, YearPicker }

pub view Preview(details: Draft<Details>, settings: List<Setting>) {
  var year: Int? = none
  live span = details.span.value() else Span {}
  live its_years = settings.filter(it => @span.has(it.year))

  live reached = @its_years.filter(it => it.own_wording is none)

  // It opens where what's typed will show. A published year comes first, so that a draft's limits
  // don't find their way into a new example's income, which visitors will see.
  live chosen = settings.first_where(it => it.year == @year)
    else @reached.first_where(it => not it.is_draft)
    else @reached.first()
    else @its_years.first()
    else settings.first()

  <div class="stack">
    if @chosen is some(setting) {
      choices = settings.map(it => YearChoice { year: it.year, is_draft: it.is_draft })
      <YearPicker years={choices} chosen={setting.year} on.choose={@year = value}/>
      if as_typed(details.wording) is some(usual) {
        if details.income.value() is some(income) and not @its_years.is_empty() {
          <MissedYears usual={usual.purpose} usual_income={income} settings={@its_years}/>
        }
        if not @span.has(setting.year) { <OutsideSpan year={setting.year}/> }
        <InYear
          setting={setting}
          settings={settings}
          wording={setting.own_wording else usual}
          income={
            if setting.own_income is none { details.income.value() } else { setting.own_income }
          }
        >
          {caption(setting)}
        </InYear>
      } else {
        <Unfillable/>
      }
    } else {
      <p class="empty">"There will be a preview here once a year's rates have been entered."</p>
    }
  </div>
}

pub view Unfillable() {
  <p class="empty">"The top band has no limit, so no income fills it."</p>
}

// This is none if its purpose can't be.
pub fn as_typed(wording: Draft<Wording>) -> Wording? {
  Wording {
    title: wording.title.value() else "Untitled",
    purpose: try wording.purpose.value(),
    story: wording.story.value() else "",
    lesson: wording.lesson.value() else "",
  }
}

fn caption(setting: Setting) -> Str {
  match (setting.own_wording, setting.own_income) {
    (none, none) => "Preview"
    (none, some(_)) => "Preview, with this year's own income"
    (some(_), none) => "Preview, with this year's own wording"
    (some(_), some(_)) => "Preview, with this year's own wording and income"
  }
}

fn year_before(settings: [Setting], year: Int) -> YearBefore? {
  earlier = try settings.first_where(it => it.year == year - 1)
  YearBefore { scale: earlier.scale, is_draft: earlier.is_draft }
}

// `settings` has every year's.
pub view InYear(
  setting: Setting,
  settings: List<Setting>,
  wording: Wording,
  income: Income?,
  children: view(),
) {
  <p class="working-range">
    "Incomes that work in {tax_year.label(setting.year)}: "
    <strong>{wording.purpose.incomes(setting.scale)?.phrase() else "none"}</strong>
  </p>
  if income is some(known) {
    <WorkedExample
      wording={wording}
      income={known}
      scale={setting.scale}
      year={setting.year}
      is_draft={setting.is_draft}
      year_before={year_before(settings, setting.year)}
    >
      children()
      if setting.is_draft { <span class="badge warning">"Draft rates"</span> }
    </WorkedExample>
  } else {
    <p class="empty">"Enter an income to see it worked out."</p>
  }
}

view MissedYears(usual: Purpose, usual_income: Income, settings: List<Setting>) {
  missed = settings.filter(it => {
    purpose = it.own_wording?.purpose else usual
    not purpose.is_met(it.scale, it.own_income else usual_income)
  })

  if missed.is_empty() {
    <p class="alert success">"It makes its point in every year."</p>
  } else {
    <p class="alert warning">
      "It misses its point in {missed.map(it => tax_year.label(it.year)).join(", ")}."
    </p>
  }
}
