// How the tax on an income compares with the year before.
import ./bands { Scale }
import ./figures { money }
import ./tax_year { label }
import ./working { Working, work_out }

// All that a comparison needs of the year before.
pub data YearBefore { scale: Scale, is_draft: Bool }

// What goes under the total of a working for `year`. `earlier` has the bands of the year before.
pub fn line(working: Working, year: Int, earlier: Scale) -> Text {
  (was, now) = (work_out(earlier, working.income).tax, working.tax)
  opening = "At {label(year - 1)} rates, the tax on this income would be"
  if was == now { return "{opening} the same." }
  difference = if now > was { "{money(now - was)} more" } else { "{money(was - now)} less" }
  "{opening} {money(was)}. In {label(year)} it's {difference}."
}
