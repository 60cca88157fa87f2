# Reviews

## 8 January 2027, at 3aff4bc
One bug was found, in printing. "The ticket's guide" is the one under Cases in "Say how the tax compares with the year before".

### Bug: a working that's printed across two sheets doesn't add up
**Input.** In the ticket's guide, give Priya a situation for 2025–26 of "Priya works as a surgeon and earns [income] in [year]." 36 times, with spaces between. That's 1,979 characters, of the 2,000 allowed. As a visitor, print 2025–26 from Chromium on upright A4, with the default margins.

**The right answer.** One Total, under all five bands, with the comparison below it. SPEC.md and rule 2 say that the amounts shown add up to the total shown, and the ticket puts the line straight under the total in print too.

**What it did.** Each sheet has some of the bands, and ends them with the full Total. Nothing says that the table continues.

| Sheet | The bands' tax | Which adds up to | Its Total row |
|-|-|-|-|
| 2 | $1,638.00, $6,632.50 | $8,270.50 | $185,000 and $51,227.50 |
| 3 | $7,380.00, $33,627.00, $1,950.00 | $42,957.00 | $185,000 and $51,227.50 |

On sheet 3, the comparison is also printed on top of band 5's figures, and "What to notice" on top of the word Total.

The false Total also came with:
- The same sentence as 12 paragraphs, with blank lines between, which is only 670 characters.
- The same sentence 28 times in one paragraph, under 2024–25's eight bands.
- No wording at all: the calculator for 2024–25 with $185,000, printed on A4 sideways. Sheet 1 has six bands that add up to $15,995.51, over a Total of $51,572.51.

### For the owner to decide
Each of these was seen. None is counted as a bug, since the notes allow it or an owner could want it.
1. **Should deleting a draft be stopped by a writer's new work in it?** Technical staff opened "Delete the draft for 2027–28?", which warned of no loss. A writer then saved a wording and an income for that year. The question didn't change, and Delete erased both for good. NOTES.md says that a writer never stops technical staff, but its reason is that rates have to go out on the day.
2. **Should publishing a year show which incomes go out with it?** A draft's top band began at $190,001, and a writer made that Priya's usual income. Technical staff then entered and published 2023–24, and visitors read $190,001 there. The question said only "Visitors will see these rates straight away." README.md names this gap.
3. **Should the Withdraw question say what it does to the next year?** Withdrawing 2025–26 took the comparison out of 2026–27, and gave that year a public correction that can never be removed. The question mentions neither.
4. **Should a visitor's open page learn that its year was withdrawn?** A calculator that was left open went on working out new incomes at the withdrawn rates, with no warning, when it was tried 75 seconds later.
5. **Should the calculator take commas in every browser?** With the browser set to German, French or Spanish, it refuses "14,001" and "1,000,000", and says "Enter whole dollars, from $1 to $1,000,000,000." Plain digits work, and it never took a wrong amount.

### What was tried, and held
- **Arithmetic,** in Chromium against the built server: 134 incomes at the edges of random bands, with each total and comparison checked against a separate model. Also 1 and 12 bands, rates of 0% and 100%, the years 1900 and 2999, and a phone's screen.
- **Odd input:** amounts and rates in other spellings, bands out of order, blank reasons, macrons, emoji, HTML, nested placeholders and bad addresses.
- **Strangers:** each role and a visitor calling for drafts, history and changes, a role taken away from an open page, Back after signing out, and inviting someone who already has an account.
- **Repeats and races:** double clicks, twelve withdrawals at once, and a colleague's change during an edit, a tick or a question.
- **Unsaved work:** cancelling the question on a correction and then leaving, an old unsaved example over a colleague's change, and a year or an example that's deleted under its form.
- **Restarts:** a year that's withdrawn, deleted and reissued reads the same after the server is killed. With its data file cut short, the server refuses to start if it had been stopped cleanly, and otherwise logs a warning and starts with what's left.
- **Size:** with 200 long examples in 40 years of 12 bands, the guide opened in about 2 seconds, and the Review and the examples' screens in half a second or less.

## 8 January 2027, a second review, at 9260f45
This looked where the review above didn't, and found one more bug. The code hasn't changed since then, so the printing bug and those five questions are still open.

### Bug: an unsaved example is erased when the writer's session ends
**Input.** A writer signs in, opens "Write an example", types "Hemi shears sheep." as the situation, and closes the tab. They never press Cancel, Discard or Sign out. Their session then ends in one of these ways, and they sign in again in the same browser and open the form.
- **It runs out,** which every session does 30 days after its sign-in, however much it's used. They typed 10 hours before that, and came back 16 hours later. After 5 hours the text was still there. This was in a scene, on its simulated clock.
- **They change their password in another browser.** This and the rest were in Chromium, against the built server.
- **They reset their password** by "Forgot your password?".
- **An admin disables the account, and enables it again.**

**The right answer.** Their text is in the form, under "You typed this earlier, and it hasn't been saved." NOTES.md says that an unsaved example is kept on the device "until it's saved or cancelled, or the writer signs out". The editor doesn't ask before it's left, so that's the only copy.

**What it did.** The form was blank, and the text had been erased from the device. The most that the page said was "Your last change may not have been saved before you left. Please check.", with none of the text.

An unsaved edit to an existing example was lost in the same way. So was one in a tab that was still open, if it was reloaded, or the writer followed "Forgot your password?" from "Your session has ended". Signing in on that open tab, with no reload, kept the text.

### For the owner to decide
Each of these was seen, and none is counted as a bug. README.md names the first two gaps.
1. **Should a draft's wording go out with another year, unseen?** A published example had a first year of 2027–28, and a usual situation of "The third rate rises to 31% in the Budget." Technical staff published 2028–29 with a third rate of 30%, while 2027–28 was still a draft, and visitors read that sentence. The question said only "Visitors will see these rates straight away." This is question 2 above, but with a draft's rate in words.
2. **Should two accounts be allowed the same name?** An admin invited a second address of their own as technical staff, under a colleague's name, and changed a draft's top rate to 45%. The history said "tama changed the draft", just as it does for the real Tama.
3. **Should "Keep mine" undo a colleague's change to another band?** One person typed 11% for band 1, while a colleague saved $80,000 as band 3's limit. Save was stopped with "Scale lower: This changed while you were editing", which names no band or figure. Keep mine and Save then put the limit back to $78,100. The History beside the form did show the colleague's change.

### What was tried, and held
- **Accounts:** links that are withdrawn, disabled or older than a new password, odd addresses, a call from another site, two admins demoting each other at once, ADMIN_EMAIL set to an existing account, and a reader signing in over a colleague's ended session. A reader's open page made no call when a draft changed.
- **Editing:** 120 random additions, removals and entries in the rows of bands, placeholders completed among macrons and emoji, pasted control characters, two new examples in two tabs, and two writers in the same field or different ones.
- **Other unsaved work:** rates whose year is published under them, and incomes in the Review when another year is picked. The page doesn't ask there, but it quotes what was typed.
- **The network:** saving rates and picking a year while offline, a slow link, and a correction that's sent while the server is down.
- **Readers:** five other languages and time zones, links to one example, printing in dark mode, and the rates form on phones from 360 wide. At 320 its rates are cut short.
- **Lists:** sorting, paging and searching 120 examples, and mending one of 106 misses, which took under a second.
- **Running it:** an upgrade from the build before the comparison with forms open, going back to that build, a second server on the same data, and a data folder that's moved, missing or linked.

Backups weren't tried, since `stet deploy docker` needs a tool that this copy of Stet doesn't have. The only browser was Chromium.
