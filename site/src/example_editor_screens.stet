// Writing a new example, and editing one.
import calls { Edit }
import drafts
import editing { Draft }
import form_state
import router
import ../../share/tax_year { Span, TaxYear }
import ../../share/wording { Wording }
import ../../src/example_years { Setting }
import ../../src/examples { Details }
import ../../src/incomes
import ./correction_question { CorrectionDialog, correction_question, on_saving }
import ./example_preview { Preview }
import ./layout { Field, Shell }
import ./standings
import ./wording_fields { WordingFields }

view NewExampleScreen() at "/examples/new" in Shell {
  live settings = await Server.incomes.settings(none)
  var draft = Draft<Details>.blank()

  <title>"Write an example"</title>
  <main class="flow">
    <h1>"Write an example"</h1>
    <div class="editor">
      <form
        edits={edit @draft}
        key={1}
        on.submit={
          number = await Server.examples.add(form)
          router.replace("/examples/{number}")
        }
      >
        <Fields details={edit @draft} settings={@settings}/>
        <drafts.Autosave name="new example"/>
        <footer>
          <button class="primary">"Save"</button>
          <button
            type="button"
            on.click={
              form.reset()
              router.push("/examples")
            }
          >
            "Cancel"
          </button>
        </footer>
      </form>
      <Preview details={@draft} settings={@settings}/>
    </div>
  </main>
}

view EditExampleScreen(number: Int) at "/examples/{number}/edit" in Shell {
  live example = await Server.examples.one(number)
  live settings = await Server.incomes.settings(number)
  var draft = Draft.of(@example.details)

  // The fixed years that are to take the usual wording, each with what it had when it was ticked.
  var ticked = Map<Int, Wording>()
  live after_ticks = @settings.map(it => after_tick(it, @ticked))
  live asking = correction_question()

  fn save(change: Edit<Details>) {
    was = standings.of_settings(@settings, @example.details)
    now = standings.of_settings(@after_ticks, form_state.typed(change))
    told = standings.effects_of_saving(was, now, @example.is_published, aimed_at: @ticked.keys())
    is_saved = await @asking.ask_then(on_saving(told), notice => {
      _ = await Server.examples.save(number, change, @ticked, notice)
    }) catch refusal {
      if refusal.code == "ticked_year_changed" { @ticked = ticked_afresh(@ticked, @settings) }
      fail refusal
    }

    if is_saved { router.push("/examples/{number}") }
  }

  <title>"Edit example {number}"</title>
  <main class="flow">
    <hgroup>
      <h1>"Edit example {number}"</h1>
      if @example.is_published {
        <p>
          "It's published, so its wording and income are fixed in the years that have gone out."
        </p>
      }
    </hgroup>
    <div class="editor">
      <form edits={edit @draft} key={number} on.submit={await save(form)}>
        <Fields details={edit @draft} settings={@after_ticks}>
          <Ticks ticked={edit @ticked} settings={@settings} usual={@example.details.wording}/>
        </Fields>
        <drafts.Autosave name="example {number}"/>
        <footer>
          <button class="primary">"Save"</button>
          <button
            type="button"
            on.click={
              form.reset()
              router.push("/examples/{number}")
            }
          >
            "Cancel"
          </button>
        </footer>
      </form>
      <Preview details={@draft} settings={@after_ticks}/>
    </div>
    <CorrectionDialog asking={@asking}/>
  </main>
}

fn after_tick(setting: Setting, ticked: Map<Int, Wording>) -> Setting {
  if ticked.has(setting.year) { Setting { ..setting, own_wording: none } } else { setting }
}

// For a writer who has now been told of a colleague's change to a ticked year.
fn ticked_afresh(ticked: Map<Int, Wording>, settings: [Setting]) -> Map<Int, Wording> {
  var fresh = Map<Int, Wording>()
  for it in settings {
    if ticked.has(it.year) and it.is_fixed and it.own_wording is some(own) { fresh[it.year] = own }
  }

  fresh
}

view Ticks(edit ticked: Map<Int, Wording>, settings: List<Setting>, usual: Wording) {
  for it in settings key it.year {
    own = it.own_wording else continue
    if not it.is_fixed { continue }
    <label>
      <input
        type="checkbox"
        aria-label="Use it in {tax_year.label(it.year)} too"
        data-never-store=""
        checked={@ticked.has(it.year)}
        on.change={if checked { @ticked[it.year] = own } else { _ = @ticked.swap_remove(it.year) }}
      />
      <span>
        "Use it in {tax_year.label(it.year)} too"
        if own != usual {
          <small class="warning">", in place of its different wording"</small>
        }
      </span>
    </label>
  }
}

// Which of an example's years its usual income or wording reaches.
fn reach_of(what: Str, its_years: [Setting], is_reached: fn(Setting) -> Bool) -> Text {
  reached = its_years.filter(is_reached).map(it => tax_year.label(it.year))
  if its_years.is_empty() {
    return "It will be used once rates have been entered for one of its years."
  }

  if reached.size == its_years.size { return "It's used in {reached.join(", ")}." }
  if reached.is_empty() {
    return "Every year's {what} is fixed or chosen, so only a year that's started later can use it."
  }

  "It's used only in {reached.join(", ")}. Every other year's {what} is fixed or chosen."
}

// `children` goes below the years that the wording reaches.
view Fields(edit details: Draft<Details>, settings: List<Setting>, children: view()) {
  live its_years = settings.filter(it => (@details.span.value() else Span {}).has(it.year))

  <WordingFields wording={edit @details.wording}>
    <div>
      <Field
        label="Usual income, in dollars"
        inputmode="numeric"
        value={edit @details.income}
        required
      />
      <small class="muted reach">
        {reach_of("income", @its_years, it => it.own_income is none)}
      </small>
    </div>
  </WordingFields>
  <fieldset>
    <legend>"The usual wording"</legend>
    <small class="muted wording-reach">
      {reach_of("wording", @its_years, it => it.own_wording is none)}
    </small>
    children()
  </fieldset>
  <div class="pair span">
    <div>
      <Field
        label="First year, ending 31 March"
        inputmode="numeric"
        value={edit @details.span.first}
      />
      <YearHint year={@details.span.first.value() else none}/>
    </div>
    <div>
      <Field
        label="Last year, ending 31 March"
        inputmode="numeric"
        value={edit @details.span.last}
      />
      <YearHint year={@details.span.last.value() else none}/>
    </div>
  </div>
}

view YearHint(year: TaxYear?) {
  <small class="muted">
    if year is some(known) { "That's {tax_year.label(known)}." } else { "Optional, as in 2028." }
  </small>
}
