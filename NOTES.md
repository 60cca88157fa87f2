# Notes

## Open questions
- **Which incomes are fixed in a guide that was saved before rule 11?** It doesn't say when each example was published. So we fix each example that's published at the upgrade, in each year that's then published or withdrawn. One that had already been unpublished follows its usual income until it's published again.

## Rules that must always hold
| Who | Sees | Changes |
|-|-|-|
| A visitor, or a reader with an account | Published years, and the published examples that make their point in them | Nothing |
| A writer | Every year and example, and the history of the rates | Examples, and their incomes for each year |
| Technical staff | The same | Years: their bands and rates, and whether they're published |
| An admin | The same, and the list of people | Who has an account, and their role |

1. Every dollar of an income falls in exactly one band.
2. The amounts that are shown add up to the total that's shown, to the cent.
3. An example is listed for attention exactly when its income doesn't do what its purpose says. Every income in the range that's offered would work, and no other would.
4. Only technical staff can change rates, or start, publish, withdraw or delete a year.
5. Visitors never see a draft year's figures, including the incomes that were chosen for it.
6. Visitors never see an example in a year where it misses its point.
7. What's published is exactly the draft. Its rates then can't change unless the year is withdrawn.
8. Every change to a year's rates is recorded with who made it, and that record never changes.
9. Only writers can change examples.
10. Nobody overwrites, publishes or deletes rates or an example that a colleague has changed since they looked.
11. Once a year and an example are both published, the example's income in that year changes only when a writer chooses one for that year.
12. A year is never published, withdrawn or deleted by someone who hasn't seen the latest thing that was done to its rates or status.

## Other rules
- A tax year runs from 1 April to 31 March, New Zealand time. The guide opens at today's year if that's published, and otherwise at the nearest published one.
- A year has 1 to 12 bands. A limit belongs to the band below it. A rate is from 0% to 100%, with up to two decimals, and an income is from $1 to $1,000,000,000.
- Incomes and band limits are whole dollars. Each band's tax is rounded to the nearest cent, with half a cent going up, and the total is the sum of those amounts.
- A purpose names a band, by number or as the top one, and says that the income reaches it, only just enters it (by up to $1,000) or exactly fills it. The income's last dollar has to be in that band, so one that goes past a band doesn't reach it.
- An example has a usual income, and a writer can give it another for one year. That income has to make the example's point when it's saved. A new usual income reaches only the years where the income is neither fixed nor chosen.
- An income is fixed once its year and its example are both published, even if it misses its point there. It stays fixed if the year is withdrawn or the example is unpublished, and goes only when one of them is deleted.
- Choosing the usual income for a fixed year fixes it at that amount. Any other year then follows the usual income again.
- A new year takes over the incomes that were chosen in place of the usual one for the latest published year before it. It never takes those that are merely fixed, or those of a draft. It keeps them if that year is later withdrawn, since they have already been public.
- Rates have to go out on the day, so neither a writer's new income nor an example that misses its point ever stops technical staff.
- A new example is unpublished. Any writer can change any example, and a change to a published one's wording shows at once. An example's number is never used again.
- Publishing an example asks first if there's a published year in which it makes its point, and names each such year and its income there. It's refused if that list has changed since.
- Rule 10 compares values, so something that was changed and then changed back counts as unchanged. Rule 12 doesn't: any entry that was added to a year's history since the person looked stops them, until they've looked again. An example's incomes for each year count when it's published, unpublished or deleted. Saving a form compares only what the form edits, so it isn't refused because the year was withdrawn meanwhile, or the example was published or unpublished.
- A published year prints the same for everyone, with no name, sign-in link or note of what was left out. A printed draft keeps its warnings.
- The review opens at the newest year, and lists unpublished examples too.
- A form stays with the tax year that it opened at, even if a colleague starts or deletes a year.
- Deleting a draft says how many examples have an income there that differs from their usual one, and that those will be lost. If the year is started again, it's a new one, with nothing fixed.
- A deleted year's history is linked from the list of rates.
- The editor warns of a number in the wording that has a dollar sign or a unit, or is over four characters long. Placeholders aren't filled in a title.
- Nobody joins without an admin's invitation, and admins are trusted with those. An admin isn't one of the technical staff or a writer.
- Unsaved rates, and an unsaved income for one year, aren't kept on the device, so the page asks before a link, Back or a reload drops them. An unsaved example is kept there until it's saved or cancelled, or the writer signs out.
