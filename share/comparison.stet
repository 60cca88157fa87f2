// How the tax on an income compares with the year before.
import ./bands { Scale }
import ./figures { Money, money, read_cents }
import ./tax_year { label }
import ./working { Working, work_out }

// All that a comparison needs of the year before.
pub data YearBefore { scale: Scale, is_draft: Bool }

// What goes under the total of a working for `year`. `earlier` has the bands of the year before.
pub fn line(working: Working, year: Int, earlier: Scale) -> Text {
  spec earlier_tax = work_out(earlier, working.income).tax
  spec start = "At {label(year - 1)} rates, the tax on this income would be"
  claim if earlier_tax == working.tax { result == "{start} the same." }
  claim if earlier_tax < working.tax {
    gap = money(working.tax - earlier_tax)
    result == "{start} {money(earlier_tax)}. In {label(year)} it's {gap} more."
      and adds_up(money(earlier_tax), gap, money(working.tax))
  }

  claim if earlier_tax > working.tax {
    gap = money(earlier_tax - working.tax)
    result == "{start} {money(earlier_tax)}. In {label(year)} it's {gap} less."
      and adds_up(money(working.tax), gap, money(earlier_tax))
  }

  (was, now) = (work_out(earlier, working.income).tax, working.tax)
  opening = "At {label(year - 1)} rates, the tax on this income would be"
  if was == now { return "{opening} the same." }
  difference = if now > was { "{money(now - was)} more" } else { "{money(was - now)} less" }
  "{opening} {money(was)}. In {label(year)} it's {difference}."
}

// Whether a reader who adds the gap to the smaller tax, as they're written, gets the greater one.
// They're never told of a gap of $0.00.
spec fn adds_up(smaller: [u8], gap: [u8], greater: [u8]) -> Bool {
  read_cents(smaller) is some(low)
    and read_cents(gap) is some(cents)
    and cents > 0
    and read_cents(greater) == low + cents
}
