// Asking technical staff before they delete a draft.
import widgets/dialog
import ../../share/tax_year
import ../../src/losses { Loss }

pub fn confirm(year: Int, loss: Loss) -> Bool {
  title = "Delete the draft for {tax_year.label(year)}?"
  await dialog.confirm(title, warning(loss), accept: "Delete", is_destructive: true)
}

fn warning(loss: Loss) -> Text {
  "{loss_of(loss.incomes.size, "income")} {loss_of(loss.wordings.size, "wording")}".trim()
}

fn loss_of(count: Int, what: Str) -> Text {
  match count {
    0 => ""
    1 => "1 example's {what} will be lost, since it differs from the usual one in this year."
    else =>
      "{count} examples' {what}s will be lost, since they differ from the usual ones in this year."
  }
}
