// Asking technical staff before they publish a year.
import widgets/dialog
import ../../share/tax_year
import ../../share/wording { Version }
import ../../src/unread { Unread }
import ./correction_lists { Shown }

// It follows writers' changes while it's open. `held_back` is how many published examples miss
// their point.
pub view PublishingQuestion(year: Int, held_back: Int, unread: Unread, on.answer: Bool) {
  <dialog.AlertDialog
    class="confirm"
    aria-labelledby="publishing-title"
    aria-describedby="publishing-detail"
    on.close={on.answer(false)}
  >
    <h2 id="publishing-title">"Publish {tax_year.label(year)}?"</h2>
    <p id="publishing-detail">{warning(held_back)}</p>
    if not unread.entries.is_empty() {
      <p class="check">{what_to_check(unread)}</p>
      <ul class="unread" tabindex="0" aria-label="Examples to check">
        for entry in unread.entries {
          <li>
            <Shown
              label="Example {entry.number}"
              version={Version { wording: entry.wording, income: entry.income }}
            />
          </li>
        }
      </ul>
    }
    <div class="confirm-buttons">
      <button type="button" autofocus on.click={on.answer(false)}>"Cancel"</button>
      <button type="button" class="primary" on.click={on.answer(true)}>"Publish"</button>
    </div>
  </dialog.AlertDialog>
}

fn warning(held_back: Int) -> Text {
  start: Text = "Visitors will see these rates straight away."
  if held_back == 0 { return start }
  "{start} {held_back.with_noun("example", "examples")} will be left out of this year until mended."
}

fn what_to_check(unread: Unread) -> Text {
  examples = unread.entries.size.with_noun("example", "examples")
  drafts = if unread.other_drafts.size == 1 { "which isn't" } else { "which aren't" }
  "{examples} will be shown with a usual income or wording that visitors can't yet read in any year. Check that nothing below gives away {tax_year.labels(unread.other_drafts)}, {drafts} published."
}
