# Notes

## Rules that must always hold
| Who | Sees | Changes |
|-|-|-|
| A visitor, or a reader with an account | Published years, their corrections, and the published examples that are in them and make their point | Nothing |
| A writer | Every year and example, the history of the rates, and who made each correction and what it changed | Examples, and their wording and incomes for each year |
| Technical staff | The same | Years: their bands and rates, and whether they're published |
| An admin | The same, and the list of people | Who has an account, and their role |

1. Every dollar of an income falls in exactly one band.
2. The amounts that are shown add up to the total that's shown, to the cent.
3. In each year from its first to its last, an example is listed for attention exactly when that year's income doesn't do what that year's purpose says. It's never listed in any other. Every income in the range that's offered would work, and no other would.
4. Only technical staff can change rates, or start, publish, withdraw or delete a year.
5. Visitors never see a draft year's figures, including the incomes that were chosen for it. They get nothing of its own wording either, or of an example that has only ever been in drafts.
6. Visitors never see an example in a year where it misses its point, or outside its first and last years.
7. What's published is exactly the draft. Its rates then can't change unless the year is withdrawn.
8. Every change to a year's rates is recorded with who made it, and that record never changes.
9. Only writers can change examples.
10. Nobody overwrites, publishes or deletes rates or an example that a colleague has changed since they looked.
11. Once an example is published in a published year, its income there changes only when a writer chooses one for that year, and its wording only when a writer chooses that or ticks the year.
12. A year is never published, withdrawn or deleted by someone who hasn't seen the latest thing that was done to its rates or status.
13. What visitors read of a published year never changes without a correction that they can see there.
14. No correction is ever altered or removed.
15. The difference from the year before is exactly the gap between the two taxes that are shown, to the cent, and "more" or "less" is the right way round.
16. The comparison with the year before never alters a working, or whether an example makes its point.
17. On paper as on screen, a Total comes once, after all the amounts that add up to it.
18. Neither Keep mine nor deleting a draft destroys a colleague's work without first saying so.

## Other rules
- A tax year runs from 1 April to 31 March, New Zealand time. The guide opens at today's year if that's published, and otherwise at the nearest published one.
- A year has 1 to 12 bands. A limit belongs to the band below it. A rate is from 0% to 100%, with up to two decimals, and an income is from $1 to $1,000,000,000.
- Incomes and band limits are whole dollars. Each band's tax is rounded to the nearest cent, with half a cent going up, and the total is the sum of those amounts.
- Under a working's total, a line gives the tax on the same income at the rates of the year before, and how much more or less it is now. If the two taxes are equal it says just that, even if the rates differ. It's in the guide, the calculator, an example's page and the editors' previews, and not in the Review.
- The year before is the one that ends the day before this one starts, and no older year stands in for it. If it hasn't been entered, or has been deleted, there's no line.
- While the year before is a draft or withdrawn, visitors get no line. Staff do, with a note that says so. It's then printed only if the working's own year is a draft too.
- A purpose names a band, by number or as the top one, and says that the income reaches it, only just enters it (by up to $1,000) or exactly fills it. The income's last dollar has to be in that band, so one that goes past a band doesn't reach it.
- An example has a usual income, and a writer can give it another for one year. That income has to make the example's point when it's saved. A new usual income reaches only the years where the income is neither fixed nor chosen.
- An example's wording is its title, its purpose and both texts. It's usual, chosen or fixed by the same rules as an income, except that a new year never takes it over. Each year is judged and shown by its own wording.
- A writer can set one year's wording and income together, from the example's page or the Review. An income that they leave as it was doesn't count as chosen.
- The editor says which years the usual wording reaches. A fixed year that's ticked takes all of it, in place of any that was chosen there, and stays fixed. If it would miss its point in a ticked year, or a colleague has changed that year's wording since it was ticked, nothing is saved, and the refusal names the year.
- The editor's preview shows a year as it will be. It opens at a year that the wording reaches, and at a published one if it can.
- The example's page marks the years whose wording differs from the usual. The list of examples has the usual wording.
- An example may have a first year, a last year, both or neither, and the first can't be after the last. Outside them nothing new is fixed, and what was already chosen or fixed is kept for its return.
- A writer may choose wording or an income for a year outside an example's first and last. It has to make the example's point there, as in any year, and so does the usual wording if such a year is ticked.
- An income and its wording are fixed once their year and their example are both published, even if it misses its point there. They stay fixed if the year is withdrawn or the example is unpublished, and go only when one of those is deleted.
- In a guide that was saved before rule 11, the examples that are published at the upgrade are fixed, in each year that's then published or withdrawn. One that had already been unpublished follows its usual income and wording until it's published again. Any older guide opens with no corrections, and with wording fixed wherever an income is.
- Choosing the usual income for a fixed year fixes it at that amount. Any other year then follows the usual income again.
- A new year takes over the incomes that were chosen in place of the usual one for the latest published year before it. It never takes those that are merely fixed, or those of a draft. It keeps them if that year is later withdrawn, since they have already been public.
- While another year is a draft or withdrawn, the Publish question lists each example that will be shown with a usual income or wording that visitors can't read for it in any year that's published now. It gives the example's income and wording there, names those other years, and asks staff to check that nothing gives them away. It follows a writer's changes while it's open. An income or wording that equals the usual one counts, even if it's fixed or chosen.
- Rates have to go out on the day, so publishing or withdrawing a year is never stopped by a writer's income, wording or correction, or by an example that misses its point.
- A new example is unpublished. Any writer can change any example. An example's number is never used again.
- A writer's change is a correction if it alters whether an example is shown in a year that's published now, or the wording or income that's shown there, even by a space. Each such year gets one correction. Any other change needs no reason and adds none, and a withdrawn year counts as a draft.
- Before a correction the page names each year, and any income that will be shown there. It needs a reason that isn't blank, of up to 300 characters. It's refused if those years or incomes have changed since, and what was typed is kept.
- Publishing a tax year for a second or later time adds the correction "Withdrawn and reissued", even if the year was deleted in between.
- A comparison that comes or goes is a correction, so publishing or withdrawing a year adds one to the next, if that's published then. It says that the comparison with the year before was added or removed, and why. It needs no reason from staff, and is added even if that year has no examples, since its calculator changes. The upgrade that first brings the comparison adds none.
- A year's guide ends with its corrections, newest first, on screen and in print. Each has its New Zealand date. A writer's has the example's number and title, whether it was added, changed or removed, and the reason. The title is the one that visitors read after it, or before a removal.
- On the year's rates page, staff also see who made each correction, and the wording and income that visitors read before and after it. Visitors are never sent those.
- Corrections outlast their example, and stay with their tax year if it's withdrawn, or deleted and started again. Visitors see them only while it's published.
- Rule 10 compares values, so something that was changed and then changed back counts as unchanged. Rule 12 doesn't: any entry that was added to a year's history since the person looked stops them, until they've looked again. An example's wording and incomes for each year count when it's published, unpublished or deleted. Saving a form compares only what the form edits, so it isn't refused because the year was withdrawn meanwhile, or the example was published or unpublished.
- When two people change a draft's bands, the top rate is one choice and all the other figures are another. Each lists every limit and rate that Keep mine would replace, with both figures. With different numbers of bands it shows both sets whole, and with a mistake in the form just the colleague's. A part that only one of them changed is kept without a choice.
- A published year prints the same for everyone, with no name, sign-in link or note of what was left out. A printed draft keeps its warnings.
- A working's bands, its Total and its comparison are printed on one sheet if they fit on one. Otherwise they run on, with the Total after the last band. Nothing overlaps or is cut off.
- The review opens at the newest year, and lists unpublished examples too.
- A form stays with the tax year that it opened at, even if a colleague starts or deletes a year.
- Deleting a draft says how many examples have an income there that differs from their usual one, and how many have such a wording, and that those will be lost. That includes examples which the year is outside. If any of those incomes or wordings has come, gone or changed since the question opened, nothing is deleted, even if the counts are the same. The page says why, and asking again gives the new counts. If the year is started again, it's a new one, with nothing fixed.
- A deleted year's history and corrections are linked from the list of rates.
- The editor warns of a number in the wording that has a dollar sign or a unit, or is over four characters long. Placeholders aren't filled in a title.
- Nobody joins without an admin's invitation, and admins are trusted with those. An admin isn't one of the technical staff or a writer.
- Unsaved rates, and unsaved wording or an income for one year, aren't kept on the device, so the page asks before a link, Back or a reload drops them.
- An unsaved example or edit is kept on the device until it's saved or cancelled, its writer signs out there, or nobody has opened it for six months. Its ticks aren't. If their session ends in any other way, it waits for them, and nobody else is shown it.
