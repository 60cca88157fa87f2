# Reviews

## 8 January 2027, at 3aff4bc
One bug was found, in printing. "The ticket's guide" is the one under Cases in "Say how the tax compares with the year before".

### Bug: a working that's printed across two sheets doesn't add up
**Input.** In the ticket's guide, give Priya a situation for 2025–26 of "Priya works as a surgeon and earns [income] in [year]." 36 times, with spaces between. That's 1,979 characters, of the 2,000 allowed. As a visitor, print 2025–26 from Chromium on upright A4, with the default margins.

**The right answer.** One Total, under all five bands, with the comparison below it. SPEC.md and rule 2 say that the amounts shown add up to the total shown, and the ticket puts the line straight under the total in print too.

**What it did.** Each sheet has some of the bands, and ends them with the full Total. Nothing says that the table continues.

| Sheet | The bands' tax | Which adds up to | Its Total row |
|-|-|-|-|
| 2 | $1,638.00, $6,632.50 | $8,270.50 | $185,000 and $51,227.50 |
| 3 | $7,380.00, $33,627.00, $1,950.00 | $42,957.00 | $185,000 and $51,227.50 |

On sheet 3, the comparison is also printed on top of band 5's figures, and "What to notice" on top of the word Total.

The false Total also came with:
- The same sentence as 12 paragraphs, with blank lines between, which is only 670 characters.
- The same sentence 28 times in one paragraph, under 2024–25's eight bands.
- No wording at all: the calculator for 2024–25 with $185,000, printed on A4 sideways. Sheet 1 has six bands that add up to $15,995.51, over a Total of $51,572.51.

### For the owner to decide
Each of these was seen. None is counted as a bug, since the notes allow it or an owner could want it.
1. **Should deleting a draft be stopped by a writer's new work in it?** Technical staff opened "Delete the draft for 2027–28?", which warned of no loss. A writer then saved a wording and an income for that year. The question didn't change, and Delete erased both for good. NOTES.md says that a writer never stops technical staff, but its reason is that rates have to go out on the day.
2. **Should publishing a year show which incomes go out with it?** A draft's top band began at $190,001, and a writer made that Priya's usual income. Technical staff then entered and published 2023–24, and visitors read $190,001 there. The question said only "Visitors will see these rates straight away." README.md names this gap.
3. **Should the Withdraw question say what it does to the next year?** Withdrawing 2025–26 took the comparison out of 2026–27, and gave that year a public correction that can never be removed. The question mentions neither.
4. **Should a visitor's open page learn that its year was withdrawn?** A calculator that was left open went on working out new incomes at the withdrawn rates, with no warning, when it was tried 75 seconds later.
5. **Should the calculator take commas in every browser?** With the browser set to German, French or Spanish, it refuses "14,001" and "1,000,000", and says "Enter whole dollars, from $1 to $1,000,000,000." Plain digits work, and it never took a wrong amount.

### What was tried, and held
- **Arithmetic,** in Chromium against the built server: 134 incomes at the edges of random bands, with each total and comparison checked against a separate model. Also 1 and 12 bands, rates of 0% and 100%, the years 1900 and 2999, and a phone's screen.
- **Odd input:** amounts and rates in other spellings, bands out of order, blank reasons, macrons, emoji, HTML, nested placeholders and bad addresses.
- **Strangers:** each role and a visitor calling for drafts, history and changes, a role taken away from an open page, Back after signing out, and inviting someone who already has an account.
- **Repeats and races:** double clicks, twelve withdrawals at once, and a colleague's change during an edit, a tick or a question.
- **Unsaved work:** cancelling the question on a correction and then leaving, an old unsaved example over a colleague's change, and a year or an example that's deleted under its form.
- **Restarts:** a year that's withdrawn, deleted and reissued reads the same after the server is killed. With its data file cut short, the server refuses to start if it had been stopped cleanly, and otherwise logs a warning and starts with what's left.
- **Size:** with 200 long examples in 40 years of 12 bands, the guide opened in about 2 seconds, and the Review and the examples' screens in half a second or less.
