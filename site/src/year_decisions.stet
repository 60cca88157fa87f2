// Publishing, withdrawing and deleting a year. Each asks first, and sends the year as it was seen.
import calls
import router
import widgets/dialog
import ../../share/tax_year
import ../../src/losses
import ../../src/years { Year }
import ./deleting_question
import ./publishing_question { publishing_question }

pub helper year_decisions(year: Year) {
  live decision = calls.deciding_on(year)

  pub fn publish(asking: publishing_question) {
    if await asking.confirm() { await Server.years.publish(@decision.seen) }
  }

  pub fn withdraw() {
    detail = "It becomes a draft, and visitors won't see it until it's published again."
    if await dialog.confirm("Withdraw {tax_year.label(year.year)}?", detail, accept: "Withdraw") {
      await Server.years.withdraw(@decision.seen)
    }
  }

  pub fn delete() {
    loss = await Server.losses.of_year(year.year)
    if await deleting_question.confirm(year.year, loss) {
      await Server.years.delete(@decision.seen, loss)
      router.replace("/years")
    }
  }
}
