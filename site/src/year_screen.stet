// One year's rates, which technical staff edit and publish here.
import editing { Draft }
import widgets/toasts
import ../../share/tax_year { TaxYear }
import ../../src/review { Report }
import ../../src/unread { Unread }
import ../../src/years { Year }
import ./badges { StatusBadge }
import ./band_clashes { BandClashes }
import ./band_views { BandList }
import ./correction_lists { CorrectionEntries }
import ./impact { Impact }
import ./layout { AskBeforeLeaving, Shell, may }
import ./publishing_question { PublishingDialog, publishing_question }
import ./rates_fields { RatesFields }
import ./year_decisions { year_decisions }
import ./year_history { History }
import ../../src/account
import ../../src/corrections
import ../../src/history

view YearScreen(number: Int) at "/years/{number}" in Shell {
  live me = await Server.account.me()
  live year = await Server.years.one(number)
  live report = await Server.review.for_year(number)
  live unread = await Server.unread.in_year(number)
  live entries = await Server.history.of_year(number)
  live corrected = await Server.corrections.of_year(number)

  <title>"Rates for {tax_year.label(number)}"</title>
  <main class="flow">
    <hgroup>
      <h1>"Rates for {tax_year.label(number)} " <StatusBadge is_draft={@year.is_draft}/></h1>
      <p>{tax_year.dates(number)}</p>
    </hgroup>
    <div class="with-aside">
      <div class="stack" style.gap="1.5rem">
        <YearRates
          key={number}
          year={@year}
          report={@report}
          unread={@unread}
          may_change={may(@me, :change_rates)}
        />
        <CorrectionEntries entries={@corrected} year={number}/>
      </div>
      <History entries={@entries}/>
    </div>
  </main>
}

// For a year that has been deleted.
view HistoryScreen(number: TaxYear) at "/years/{number}/history" in Shell {
  live entries = await Server.history.of_year(number)
  live corrected = await Server.corrections.of_year(number)

  <title>"Past rates for {tax_year.label(number)}"</title>
  <main class="flow narrow">
    <h1>"Past rates for {tax_year.label(number)}"</h1>
    <History entries={@entries}/>
    <CorrectionEntries entries={@corrected} year={number}/>
  </main>
}

// The decisions are kept here, since the views below come and go with the year's status, and so
// would miss a colleague's publishing and then withdrawing it.
view YearRates(year: Year, report: Report?, unread: Unread, may_change: Bool) {
  live may_edit = year.is_draft and may_change
  live asking = publishing_question(year.year, @may_edit)
  live decisions = year_decisions(year)

  <PublishingDialog asking={@asking} year={year} report={report} unread={unread}/>
  if @may_edit {
    <DraftEditor
      year={year}
      report={report}
      on.publish={await @decisions.publish(@asking)}
      on.delete={await @decisions.delete()}
    />
  } else {
    <ReadOnlyRates year={year} may_withdraw={may_change} on.withdraw={await @decisions.withdraw()}/>
    <Impact scale={year.rates.scale} report={report} year={year.year}/>
  }
}

// For a published year, or for a draft that the person may not change.
view ReadOnlyRates(year: Year, may_withdraw: Bool, on.withdraw) {
  <div class="card stack">
    <BandList scale={year.rates.scale}/>
    if not year.rates.source.is_blank() { <p class="muted">"Source: {year.rates.source}"</p> }
    if may_withdraw {
      <div><button on.click={await on.withdraw()}>"Withdraw to correct"</button></div>
    } else {
      <p class="muted">"Only technical staff can change rates."</p>
    }
  </div>
}

view DraftEditor(year: Year, report: Report?, on.publish, on.delete) {
  var draft = Draft.of(year.rates)
  live is_saved = @draft.value() == year.rates

  <AskBeforeLeaving form_id="rates"/>
  <form
    id="rates"
    class="card"
    data-never-store=""
    edits={edit @draft}
    key={year.year}
    on.submit={
      await Server.years.save(year.year, form)
      toasts.show("The draft is saved.", kind: :success)
    }
  >
    <RatesFields rates={edit @draft}/>
    <BandClashes theirs={year.rates.scale} mine={@draft.scale.value()}/>
    <div class="row">
      <button class.primary={not @is_saved}>"Save draft"</button>
      // Publishing sends out what's saved, so it waits until that's what the form shows.
      <button
        type="button"
        class.primary={@is_saved}
        disabled={not @is_saved}
        on.click={await on.publish()}
      >
        "Publish {tax_year.label(year.year)}"
      </button>
      <button type="button" class="ghost end" on.click={await on.delete()}>"Delete draft"</button>
    </div>
  </form>
  if @draft.scale.value() is some(scale) {
    <Impact scale={scale} report={report} year={year.year}/>
  }
}
