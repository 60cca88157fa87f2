// The arithmetic of a worked example, band by band.
import ./bands { Scale }
import ./figures { Income, Money, Percent, Rate, money, read_cents, read_dollars }

// The part of an income that falls in one band, from its `first` dollar to its `last`.
pub data Line { first: Int, last: Int, dollars: Int, rate: Rate, tax: Money }

// There's a line for each band that the income gets to. Only `work_out` can make one of these.
pub type Working {
  pub readonly income: Income,
  pub readonly lines: List<Line>,
  pub readonly tax: Money,
}
  // Both columns add up to the totals under them.
  claim @lines.sum(line => line.dollars) == @income
  claim @lines.sum(line => line.tax.units) == @tax.units
  // Nothing in them is negative, and nobody pays more than they earned.
  claim every line in @lines { line.dollars >= 1 and line.tax >= 0 }
  claim 0 <= @tax.units <= @income * 100

pub fn work_out(scale: Scale, income: Income) -> Working {
  claim result.income == income

  // Each line has exactly those of the income's dollars that fall in its band.
  claim every band, line in result.lines {
    every dollar: Int {
      (line.first <= dollar <= line.last) == (dollar <= income and scale.holds(band, dollar))
    }
  }

  claim every band, line in result.lines {
    line.dollars == line.last - line.first + 1
      and line.rate == (scale.lower.get(band)?.rate else scale.top_rate)
      and is_nearest_cent(line.tax, line.dollars, line.rate)
  }

  // Whatever the rounding does, nobody is shown a negative tax, or more than they earned.
  claim 0 <= result.tax.units <= income * 100

  var lines = List<Line>(), tax: Money = 0
  for band in 0..=scale.band_of(income) {
    spec taxed = if band == 0 { 0 } else { min(scale.last_dollar(band - 1), income) }

    invariant lines.sum(line => line.dollars) == taxed and 0 <= tax.units <= taxed * 100

    (first, last) = (scale.first_dollar(band), min(scale.last_dollar(band), income))
    (dollars, rate) = (last - first + 1, scale.rate(band))
    line = Line { first, last, dollars, rate, tax: tax_on(dollars, rate) }

    // Adding the rounded amounts is what makes the page add up for someone with a calculator.
    tax += line.tax
    lines.push(line)
  }

  Working { income, lines, tax }
}

// Dollars times hundredths of a percent are hundredths of a cent. Half a cent goes up.
spec fn is_nearest_cent(tax: Money, dollars: Int, rate: Rate) -> Bool {
  -50 < tax.units * 100 - dollars * rate.units <= 50
}

fn tax_on(dollars: Income, rate: Rate) -> Money {
  claim is_nearest_cent(result, dollars, rate)
  claim 0 <= result.units <= dollars * 100

  Money.units((dollars * rate.units + 50) / 100)
}

// The line for the band that the income lands in.
pub fn Working.last_line(self) -> Line { @lines[@lines.size - 1] }

pub fn Working.after_tax(self) -> Money {
  claim result.units + @tax.units == @income * 100

  Money(@income) - @tax
}

// The tax as a share of the whole income, to the nearest hundredth of a percent.
pub fn Working.average_rate(self) -> Percent {
  // The exact share is 100 * cents / dollars, in hundredths of a percent. A half goes up.
  claim -@income < 2 * (result.units * @income - 100 * @tax.units) <= @income
  claim 0 <= result <= 100

  Percent.units((@tax.units * 200 + @income) / (@income * 2))
}

// Someone who adds up the figures as they're written gets the totals as they're written.
pub proof fn adds_up_as_written(working: Working) {
  claim read_cents(money(working.tax))
    == working.lines.sum(line => read_cents(money(line.tax)) else 0)
  claim read_dollars(figures.dollars(working.income))
    == working.lines.sum(line => read_dollars(figures.dollars(line.dollars)) else 0)
}
