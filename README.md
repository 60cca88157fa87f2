# Examples That Still Add Up

A New Zealand tax office's guidance book, whose worked examples keep up with the rates.

- **Technical staff** enter each year's bands as a draft, see which examples those would break, and publish it.
- **Writers** give each example an income, a purpose, and wording with placeholders such as `[tax]`. The Review screen lists the examples that miss their point in a year, and the incomes that would work. A writer can mend its wording and income for just that year, or give it a first or a last year. Once a year and an example are both published, its wording and income there are fixed, and changing what visitors read takes a correction with a reason.
- **Visitors** read or print the guide for any published year, which ends with its corrections, and can try an income of their own. A line under each total says how the tax compares with the year before.

## Starting it
    ADMIN_EMAIL=you@example.com ADMIN_PASSWORD=… stet run --watch    # then open http://127.0.0.1:8081

That needs Node 22.15 or later. Sign in, and under People invite one of the technical staff and a writer, since an admin can't do their jobs. With no mail settings, `stet run` prints each invitation, and a release does so if you set SMTP=log. Any admin can demote or disable another.

Admins are trusted with invitations. One can invite a second address of their own, under any name, as technical staff or a writer, and so change rates and examples. The history then shows that name, and not theirs.

NOTES.md has the rules and the open questions. The arithmetic is in share/, the server in src/ and the page in site/. Start reading at share/bands.stet, src/state.stet and src/access.stet.

## What's proved
`stet prove` shows the following. The numbers are those of the rules in NOTES.md.

| Rule | What's proved | Where the proof stops |
|-|-|-|
| 1 | Every dollar of an income falls in exactly one band. Each line of a working has just its band's dollars, taxed at its rate to the nearest cent. | That the page works out the right income with the right bands is only tested. |
| 2 | The lines add up to the income and to the total tax, both as numbers and as they're written. The tax is never negative, or more than the income. Any amount or rate that isn't negative reads back from its text exactly. The average rate is right to the nearest hundredth of a percent. | Where the commas go, and which figure is put in each cell or placeholder, are only tested. |
| 3 | The review of a year has every saved example, as a miss exactly when the year is within its first and last, and its income there misses the point of its wording there. The count of misses for each year, and each example's missed years, are right by the same test. The range for a purpose has every income that would work and no other, and the suggested income is in it. | The words for a range or a miss, and the misses for bands or an example that are still being typed, are only tested. |
| 4, 9 | No change lets anyone but technical staff alter a year's rates or status, or anyone but a writer alter an example or its incomes or wording for any year. | Incomes come and go with a whole year, which technical staff start and delete, and wording goes with one. |
| 5, reading | The guide's two queries give a visitor or a reader the same answers and refusals, whatever the drafts and the history hold, and whatever wording a draft has of its own. The staff's twelve queries about years and examples refuse a reader in the same way whatever those and the corrections hold. | A new query has to be added to src/hidden_drafts.stet. Other routes, and the refusals of mutations, are only tested. Timing isn't checked. |
| 5, writing | A new year begins with the chosen incomes of the latest published year before it, or with none, and with none fixed. Starting it adds no wording, and deleting a year leaves none behind. Apart from fixing incomes at what they'd be anyway, a change to one year's rates or incomes leaves the other years' rates and incomes and the examples alone, and sets at most one income in a year that's already there. Mending saves just the income and wording that were sent, in just that year. Deleting an example clears its income and wording from every year, and changes nothing else in them. | A new mutation could still copy a draft's wording, or one income at a time, so it needs a claim like that of `wordings.set`. |
| 6, 16 | The guide gives the year that was asked for, or the published one nearest to today's. Whatever the year before holds, it has that year's own rates, and exactly the published examples that are in it and make their point there, each with its wording and income for that year. It has all of that year's corrections, and no others. | Which tax year today is in is only tested. So are the corrections' order and dates, that none is sent twice, and that the page draws the same working with or without a comparison. |
| 7 | A year is published with exactly the draft's rates and incomes, its rates don't change while it's published, and withdrawing it keeps its rates and incomes. | |
| 8 | Each change to a year's rates or status adds exactly one entry to its history, with the right person, time, action and rates. Nothing else adds one, and none is edited or removed. Staff are sent all of a year's entries, and no others, and a list of just the years that have a history and are gone. | Their order, and that none is sent twice, are only tested. |
| 10 | Saving, publishing, withdrawing, deleting and mending are refused unless what the person saw is still what's saved. If it is, and their role, the year's status, the income, any ticks and any list of corrected years allow the step, it's accepted and does what they asked. | NOTES.md says what counts as a change. That the page sends what it showed is only tested. |
| 11 | Publishing a year or an example, or moving its first or last year, fixes the example in each published year that it's then published in, and in no other. It stays fixed while both exist. Its income there changes only when a writer sets that one income. Saving an example changes no fixed or chosen wording, except in a ticked year, which has to be fixed, as the writer saw it, and one where the new wording makes its point. | Wording is covered by each mutation's own claims, so a new one needs them too. Finding the years to fix in a guide that was saved before this rule is only tested. |
| 12 | A year is published, withdrawn or deleted only if its history has as many entries as the person saw. By rule 8, nothing has then been done to its rates or status since. A writer's wording or correction has no part in whether it's accepted. | That the page sends what it showed is only tested. |
| 13 | No change alters whether an example is shown in a year that stays published, or its wording or income there, without adding a correction about it to that year. The same goes for the bands that visitors see that year compared with. Publishing a year adds "Withdrawn and reissued" just if its history has an earlier publishing. A year gets at most one correction from a change, and only a true one, with the right person, time, title, kind and versions. A writer's change is accepted only if their list of years and incomes is right, and its corrections have their reason. | That the question shows that list is only tested, and so are a correction's words and all that staff see of one. A new build could change how the page words or works out an example, as the one that brought the comparison did. |
| 14 | No change edits or removes a correction. | |
| 15 | The line gives the tax on the working's own income at the earlier bands, worked out as in rules 1 and 2. It says "the same" just when the two taxes are equal. Otherwise "more" or "less" is the right way round, and the smaller tax and the difference add up to the greater, as they're written. The guide and the calculator are sent the bands of the year before, and no other's, just if the person may see that year. | How a year's name is written is only tested. So is that the page gives the line the right working and bands, which an example's page and the editors pick from their list of years. |

It's also proved that an example's number is never used again, and that the lists of years in the guide, the rates and the editor have each year that the person may see, as it's saved.

The proofs take Stet's store at its word, including that changes happen one at a time and that a refused one saves nothing. They trust sign-in to say who is calling, and say nothing of a call that panics. The claims read the saved rows through src/facts.stet, which only claims use.

## What's checked at run time
Each rule in src/state.stet is checked on every change, and a change that breaks one isn't saved. "Only an admin can set someone else's name" is only checked, and the rest are proved too. They cover changes made by this build. Of rows that another build saved, a start checks only that no year is both a draft and published, and that the office owns every draft.

## What's only tested
`stet test --scripts` covers what the table leaves to tests, and also:
- All that the page shows, and accounts and signing in.
- That each role's links lead somewhere, that a form saves to the year that it opened at, and that unsaved work isn't dropped without a question. A new form has to be added to the tables in src/year_scenes.tests and src/typing_scenes.tests.
- That each rule in src/state.stet refuses a change that breaks it.
- People acting at once. src/race_scenes.tests makes any three of eight changes to an existing year and example, in every order, and compares the server with a plain model. It also sends each three at once, where the server's own scheduling is only sampled, in about eight runs each. A ninth, setting one year's wording, is raced in src/correction_scenes.tests.
- Each year's incomes, wording, corrections and the bands that it's compared with, against a plain model over long runs of random steps, in src/guide_model.tests. Shorter runs go through the page, which works out for itself when to ask for a reason.
- That no route tells a visitor of an example that has only been in drafts, or who made a correction and what it replaced. Those are in src/access.tests.
- That a published year prints the same for everyone, and that the comparison fits a phone. Those tests need Chromium.
- That the calculator makes no call as an income is typed.
- Lost replies, crashes, and a guide of 40 years and 200 examples, each with its own wording in every year.

## What can still hint at a draft
- **The usual wording and income,** which go to a published year when the example enters it, and the wording when that year is ticked. The page asks first, and names each year and income. The editor warns of amounts and rates that are typed into the wording as digits.
- **A usual income or wording that two drafts share.** If it was written for one, it goes out when the other is published.
- **A gap in the examples' numbers,** which shows that another was once written, and nothing about it.

Nor does anything stop a writer from choosing a draft's figure for a published year, or giving one away in a reason.

## Ready-made parts
The lists of examples, years and people use extra/data_table. A working is a plain table, since it has a fixed order and a row of totals, and has to stay in columns on a phone. The rates form doesn't use data_table's grid, since a year's bands are checked and saved together. The history doesn't use extra/diff_view, which is made for files and documents, where this has a few lines in a narrow column. Nor does a correction, whose two versions are short prose and are shown whole, side by side. The question before one is a widgets/dialog with a form, since `dialog.confirm` has no field for a reason.

## Putting it online
Stet's pages are experimental, and `stet doc KNOWN.pages` lists their known bugs.

For a hosting service, run `stet release --verify --target x86_64-linux-gnu` and then `stet deploy docker`, which adds a Dockerfile and out/backup. Ship everything in out/, and give it these settings. `stet doc DEPLOY BACKUPS` has the rest.
- HOST=0.0.0.0 serves other machines, and PORT is 8080 by default. HOSTS lists the names that people call it by, separated by commas, such as notes.example.com or a router's nas.lan or nas.fritz.box. The server refuses any other, apart from an address or a local name such as localhost.
- STET_BEHIND_PROXY=https says that a proxy in front of it handles TLS. With no proxy, as on a local network, set it to `none`. Passwords and cookies then travel unencrypted.
- DATA is the folder that it saves in, which has to be on a disk that lasts. After the first start, set DATA_THERE=1, so that it won't start empty if that disk is missing. Back it up with `out/backup --from FOLDER --to NEW_FOLDER`, and never with cp. Do that before upgrading a guide from before rule 11, since the first start fixes its incomes, and the older build then can't open it. A build from before corrections can't open a guide that has one, or a year's own wording, or a first or last year. Nor can one from before the comparison, once a year has a correction about that.
- ADMIN_EMAIL and ADMIN_PASSWORD add an admin. Use an address that's yours, since its mail can reset the password. If no admin can sign in, a new address adds another.
- SMTP is the mail relay's HOST:PORT, and SMTP_LOGIN is user:password@HOST if it needs a login. MAIL_FROM is the sender's address, and SITE_URL is where a mail's links lead.
