// Asking technical staff before they publish a year.
import widgets/dialog
import widgets/toasts
import ../../share/tax_year
import ../../share/wording { Version }
import ../../src/review { Report }
import ../../src/unread { Unread }
import ../../src/years { Year }
import ./correction_lists { Shown }
import ./impact { misses_under }

type Stage = open | accepted | declined

// `is_offered` says whether the page has a button to publish this year.
pub helper publishing_question(year: Int, is_offered: Bool) {
  var stage = Stage.declined
  pub live is_open = @stage is :open

  // Returns whether they chose to publish.
  pub fn confirm() -> Bool {
    @stage = :open
    await until not @is_open
    @stage is :accepted
  }

  pub fn answer(is_accepted: Bool) {
    @stage = if is_accepted { :accepted } else { :declined }
  }

  // The question goes when its button does, as those of `dialog.confirm` do.
  task drop_question {
    run while @is_open and not is_offered

    message = "This page changed before you could answer “Publish {tax_year.label(year)}?”"
    toasts.show(message, kind: :error, duration: 0s)
    answer(false)
  }
}

// It follows writers' changes while it's open.
pub view PublishingDialog(
  asking: publishing_question,
  year: Year,
  report: Report?,
  unread: Unread,
) {
  if not asking.is_open { return }

  held_back = misses_under(year.rates.scale, report).count(item => item.is_published)

  <dialog.AlertDialog
    class="confirm"
    aria-labelledby="publishing-title"
    aria-describedby="publishing-detail"
    on.close={asking.answer(false)}
  >
    <h2 id="publishing-title">"Publish {tax_year.label(year.year)}?"</h2>
    <p id="publishing-detail">{warning(held_back)}</p>
    if not unread.entries.is_empty() {
      <p class="check">{what_to_check(unread)}</p>
      <ul class="unread" tabindex="0" aria-label="Examples to check">
        for entry in unread.entries {
          <li>
            <Shown
              label="Example {entry.number}"
              version={Version { wording: entry.wording, income: entry.income }}
            />
          </li>
        }
      </ul>
    }
    <div class="confirm-buttons">
      <button type="button" autofocus on.click={asking.answer(false)}>"Cancel"</button>
      <button type="button" class="primary" on.click={asking.answer(true)}>"Publish"</button>
    </div>
  </dialog.AlertDialog>
}

// `held_back` is how many published examples miss their point.
fn warning(held_back: Int) -> Text {
  start: Text = "Visitors will see these rates straight away."
  if held_back == 0 { return start }
  "{start} {held_back.with_noun("example", "examples")} will be left out of this year until mended."
}

fn what_to_check(unread: Unread) -> Text {
  examples = unread.entries.size.with_noun("example", "examples")
  drafts = if unread.other_drafts.size == 1 { "which isn't" } else { "which aren't" }
  "{examples} will be shown with a usual income or wording that visitors can't yet read in any year. Check that nothing below gives away {tax_year.labels(unread.other_drafts)}, {drafts} published."
}
