# Notes

## Rules that must always hold
| Who | Sees | Changes |
|-|-|-|
| A visitor, or a reader with an account | Published years, their corrections, and the published examples that are in them and make their point | Nothing |
| A writer | Every year and example, the history of the rates, and who made each correction and what it changed | Examples, and their wording and incomes for each year |
| Technical staff | The same | Years: their bands and rates, and whether they're published |
| An admin | The same, and the list of people | Who has an account, and their role |

1. Every dollar of an income falls in exactly one band.
2. The amounts that are shown add up to the total that's shown, to the cent.
3. In each year from its first to its last, an example is listed for attention exactly when that year's income doesn't do what that year's purpose says. It's never listed in any other. Every income in the range that's offered would work, and no other would.
4. Only technical staff can change rates, or start, publish, withdraw or delete a year.
5. Visitors never see a draft year's figures, including the incomes that were chosen for it. They get nothing of its own wording either, or of an example that has only ever been in drafts.
6. Visitors never see an example in a year where it misses its point, or outside its first and last years.
7. What's published is exactly the draft. Its rates then can't change unless the year is withdrawn.
8. Every change to a year's rates is recorded with who made it, and that record never changes.
9. Only writers can change examples.
10. Nobody overwrites, publishes or deletes rates or an example that a colleague has changed since they looked.
11. Once an example is published in a published year, its income there changes only when a writer chooses one for that year, and its wording only when a writer chooses that or ticks the year.
12. A year is never published, withdrawn or deleted by someone who hasn't seen the latest thing that was done to its rates or status.
13. What visitors read of a published year never changes without a correction that they can see there.
14. No correction is ever altered or removed.
15. The difference from the year before is exactly the gap between the two taxes that are shown, to the cent, and "more" or "less" is the right way round.
16. The comparison with the year before never alters a working, or whether an example makes its point.
17. On paper as on screen, a Total comes once, after all the amounts that add up to it.
18. Neither Keep mine nor deleting a draft destroys a colleague's work without first saying so.

## Other rules

### Years and figures
- A tax year runs from 1 April to 31 March, New Zealand time. The guide opens at the published year that's nearest to today's, or the earlier of two that are as near. The Review opens at the newest year, and lists unpublished examples too.
- A year has 1 to 12 bands, and a limit belongs to the band below it. Limits and incomes are whole dollars, and an income is from $1 to $1,000,000,000. A rate is from 0% to 100%, with up to two decimals. Half a cent of a band's tax goes up, and the total is the sum of the rounded amounts.
- A line under each working compares its tax with that on the same income in the year just before, or says that they're the same. No older year stands in for a missing one. While the year before is a draft or withdrawn, only staff get the line, with a note, and it's printed only if the working's own year is a draft too.
- The calculator never sends an income anywhere.
- A published year prints the same for everyone, and a printed draft keeps its warnings. A working's bands, Total and comparison share a sheet if they fit on one, and nothing overlaps or is cut off.

### Examples
- A purpose names a band, by number or as the top one, and says that the income reaches it, only just enters it (by up to $1,000) or exactly fills it. The income's last dollar has to be in that band.
- A new example is unpublished, any writer can change any example, and a number is never used again.
- An example's wording is its title, its purpose and both texts. The editor warns of a number there that has a dollar sign or a unit, or is over four characters long. Placeholders aren't filled in a title.
- An example's first year can't be after its last. Outside them nothing new is fixed, but a writer can still choose, and what's chosen or fixed waits for the example's return.

### Usual, chosen and fixed
- A year has the usual income and wording unless one is chosen or fixed there. The editor says which years the usual ones reach, and previews one of those first, preferring a published one. The list of examples has the usual wording, and an example's page marks the years whose wording differs.
- A writer can choose one year's income, its wording or both, and they have to make the example's point there. An income that's left as it was beside a new wording isn't chosen. Choosing the usual one makes the year follow that again, unless it's fixed, when it stays fixed at that.
- An income and its wording are fixed even where they miss their point. They stay fixed through a withdrawal or an unpublishing, and go only when their year or example is deleted.
- A fixed year that's ticked in the editor takes all of the usual wording, and stays fixed. If it would miss its point there, or a colleague has changed that year's wording since it was ticked, nothing is saved, and the refusal names the year.
- A new year takes over just the incomes that were chosen for the latest published year before it, and keeps them if that's withdrawn. It takes no wording and nothing that's merely fixed, even if it has been started before.
- When a guide from before rule 11 is first opened, the examples that are then published are fixed in each year that's published or withdrawn. An older guide's wording is fixed wherever its income is, and no upgrade adds a correction.

### Corrections
- A writer's change gives one correction to each published year in which it alters whether the example is shown, or its wording or income, even by a space. A withdrawn year counts as a draft. The page first names each year and any income that will be shown, and asks for a reason of up to 300 characters that isn't blank. If those years or incomes have since changed, it's refused, and what was typed is kept.
- Publishing a tax year again gives it "Withdrawn and reissued", even if it was deleted in between. Publishing or withdrawing one also gives the next, if that's published, a correction which says that its comparison was added or removed, even if it has no examples. Neither needs a reason from staff.
- A year's guide ends with its corrections, newest first, each with its New Zealand date. A writer's has the example's number, whether it was added, changed or removed, the reason, and the title that visitors read after it, or before a removal.
- Corrections outlast their example, and stay with their tax year even if it's deleted and started again. Staff see their particulars on the year's rates page, and a deleted year's corrections and history are linked from the list of rates.

### Publishing and deleting a year
- An example that misses its point never stops a year from being published.
- While another year is a draft or withdrawn, the Publish question names it, and lists the income and wording of each example that will be shown with a usual one that visitors can't read for it in any published year. One that equals the usual one counts, even if it's fixed or chosen. The list follows a writer's changes while it's open.
- The question on deleting a draft counts the incomes and the wordings there that differ from the usual ones, even of examples that the year is outside. If any has come, gone or changed since it opened, nothing is deleted, and the page says why.

### Colleagues and unsaved work
- For rule 10 and for deleting a draft, something that was changed and then changed back counts as unchanged. For rule 12 it doesn't. Publishing, unpublishing or deleting an example compares its wording and income in every year, but saving a form compares only what the form edits.
- When two people change a draft's bands, the top rate is one choice and all the other figures are another. Each lists what Keep mine would replace, with both figures. With different numbers of bands it shows both sets whole, and with a mistake in the form just the colleague's. A part that only one of them changed is kept without a choice.
- A form stays with the tax year that it opened at, even if a colleague starts or deletes a year.
- Unsaved rates, and an unsaved wording or income for one year, aren't kept on the device, so the page asks before they're dropped. An unsaved example is kept there, without its ticks, until it's saved or cancelled, its writer signs out there, or nobody has opened it for six months. If their session ends in any other way, it waits for them, and nobody else is shown it.
