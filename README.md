# Examples That Still Add Up

A New Zealand tax office's guidance book, whose worked examples keep up with the rates.

- **Technical staff** enter each year's bands as a draft, see which examples those would break, and publish it.
- **Writers** give each example an income, a purpose, and wording with placeholders such as `[tax]`. The Review screen lists the examples that miss their point in a year, and the incomes that would work. A writer can mend its wording and income for just that year, or give it a first or a last year. Once a year and an example are both published, its wording and income there are fixed, and changing what visitors read takes a correction with a reason.
- **Visitors** read or print the guide for any published year, which ends with its corrections, and can try an income of their own. A line under each total says how the tax compares with the year before.

## Starting it
    ADMIN_EMAIL=you@example.com ADMIN_PASSWORD=… stet run --watch    # then open http://127.0.0.1:8081

That needs Node 22.15 or later. Sign in, and under People invite one of the technical staff and a writer, since an admin can't do their jobs. With no mail settings, `stet run` prints each invitation, and a release does so if you set SMTP=log. Any admin can demote or disable another.

Admins are trusted with invitations. One can invite a second address of their own, under any name, as technical staff or a writer, and so change rates and examples. The history then shows that name, and not theirs.

Keep mine doesn't put back a top rate that only a colleague changed. If they also added a band, your five bands may end at the rate that they meant for a sixth. The form marks the changed rate, and the set that's labelled "Mine" shows it before you choose.

NOTES.md has the rules. The arithmetic is in share/, the server in src/ and the page in site/. Start reading at share/bands.stet, src/state.stet and src/access.stet.

## What's proved
`stet prove` shows the following about the arithmetic and the server. The numbers are those of the rules in NOTES.md.

An example has a *usual* income and wording, and a writer can *choose* others for one year. They're *fixed* in a year once it and the example are both published, so that later changes to the usual ones don't reach it.

**The arithmetic**
- **Bands (1).** Every dollar of an income falls in exactly one band, and is taxed at that band's rate. Each band's tax is right to the nearest cent.
- **Totals (2).** A working's lines add up to its income and its total tax, and no figure loses anything when it's written out. The tax is never negative, or more than the income. The average rate is right to the nearest hundredth of a percent.
- **The comparison (15).** The earlier tax is on the same income, and is worked out in the same way. The line says "the same" just when the two taxes are equal. Otherwise the difference is exact, and "more" or "less" is the right way round.
- **Misses (3).** A year's Review lists an example as a miss exactly when that year is from its first to its last, and its income there misses its point. The counts of misses, and each example's missed years, agree with that. The range that's offered has every income that would work and no other, and the suggested income is in it.

**What visitors are sent**
- **The guide (6, 16).** They get the published year that they ask for, or the one nearest to today's if they name none. It has its own rates and corrections, and exactly the published examples that are in it and make their point, each with that year's wording and income. The year before makes no difference to any of those.
- **The year before (15).** Its bands are sent for the comparison just if the person may see that year. No other year stands in for it.
- **Drafts (5).** Nothing in a draft year or in the history of the rates affects what the guide sends to a visitor, or to a reader, who has an account but isn't staff. The staff's queries about years and examples refuse a reader, and tell them nothing.
- **A draft's figures stay in their year (5).** A new year starts with just the incomes that were chosen for the latest published year before it, and no wording of its own. Choosing an income or a wording saves just what was sent, in just that year. Changing one year's rates or incomes alters no other year's, and no example. The usual income and wording aren't covered: see "What can still hint at a draft".
- **What staff check before publishing.** While another year is a draft or withdrawn, they're sent those years, and exactly the examples that this one will show with a usual income or wording that visitors can't read for that example in any year. That the question shows them is only tested.

**Who can change what**
- **Roles (4, 9).** Only technical staff can change a year's rates, or start, publish, withdraw or delete it. Only writers can change an example, or its income or wording for a year. The exception is a whole year: starting one copies incomes into it, and deleting one erases its incomes and wording.
- **Publishing (7).** A year is published with exactly its draft's rates and incomes. Its rates can't change while it's published, and withdrawing it keeps both.
- **Fixed examples (11).** Publishing a year or an example, or moving an example's first or last year, fixes it in just the published years that it's then published in. It stays fixed until the year or the example is deleted. Its income there changes only when a writer sets that one income.
- **Fixed and chosen wording (11).** Saving an example leaves these alone, except in a fixed year that the writer ticks. The new wording has to make its point there.
- **Colleagues (10, 12).** A save, a publishing, a withdrawal or a deletion is refused unless what it acts on is still as the person saw it. If it is, and the step is allowed, it does what they asked. Publishing, withdrawing or deleting a year is refused even after a change that was undone. A writer's change never stops a year from being published or withdrawn, so a draft can go out with an income or wording that technical staff haven't seen.
- **Deleting a draft (18).** It's refused unless the page sends back just what would be lost: each income there that differs from the usual one, and a hash of each such wording. That the question counts those, and that different wordings have different hashes, are only tested.
- **Deleting.** A deleted example leaves no income or wording in any year, and its number is never used again. A deleted year leaves no wording.

**The record**
- **History (8).** Each change to a year's rates or status adds exactly one entry, with the right person, time, action and rates. Nothing else adds one, and none is ever edited or removed. Staff are sent all of a year's entries, and the list of deleted years.
- **Corrections (13).** While a year stays published, it gets a correction whenever an example is added to it or removed, the wording or income that's shown changes, or its comparison comes or goes. A year that's published again gets "Withdrawn and reissued", which doesn't say what changed meanwhile.
- **Corrections are true, and last (13, 14).** A change adds at most one to a year. It has the right person and time, and a writer's has their reason and what visitors read before and after. A writer's change is refused unless it lists just the years and incomes that it affects. No correction is ever edited or removed.

It's also proved that the lists of years in the guide, the rates and the editor have each year that the person may see, as it's saved.

### Where the proofs stop
- **The page is only tested.** That includes which income and bands it works with, where it puts each figure, the misses that it shows while someone types, and that it sends the server what it showed.
- **Words, dates and order are only tested.** That includes commas in amounts, a year's name, the words for a range, a miss or a correction, and which tax year today is in. It also includes a correction's date, what staff are sent about one, and that the history and the corrections come in order with no repeats.
- **Some ways of learning about a draft aren't covered.** Other routes, and the refusals of changes, are only tested. Timing isn't checked.
- **New code needs new claims.** A new query has to be added to src/hidden_drafts.stet. A new mutation could copy a draft's wording or one of its incomes, or alter a fixed wording, so it needs claims like those of `wordings.set`.
- **Upgrades aren't covered.** A new build can change how a published year reads with no correction, as the one that brought the comparison did. Finding the years to fix in a guide from before rule 11 is only tested.
- **Stet's store and sign-in are trusted,** to make changes one at a time, save nothing of a refused one, and say who is calling. The proofs say nothing of a call that panics.

## What's checked at run time
Each rule in src/state.stet is checked on every change, and a change that breaks one isn't saved. "Only an admin can set someone else's name" is only checked, and the rest are proved too. They cover changes made by this build. Of rows that another build saved, a start checks only that no year is both a draft and published, and that the office owns every draft.

## What's only tested
`stet test --scripts` covers what the proofs leave to tests, and also:
- All that the page shows, and accounts and signing in.
- That each role's links lead somewhere, that a form saves to the year that it opened at, and that unsaved work isn't dropped without a question. A new form has to be added to the tables in src/form_keeps_year_scenes.tests and src/typing_scenes.tests.
- That an unsaved example waits for its writer however their session ends, and that no other account is shown it. It isn't encrypted, so someone who looks in that browser's storage could read it meanwhile. test/device_storage.mjs looks there to see that signing out erases it.
- That Keep mine first says what it would replace (18). src/clash_scenes.tests tries each pair of seven kinds of change to the bands, and the other forms' fields, which are in a table there.
- That each rule in src/state.stet refuses a change that breaks it.
- People acting at once. src/race_scenes.tests makes any three of eight changes to an existing year and example, in every order, and compares the server with a plain model. It also sends each three at once, where the server's own scheduling is only sampled, in about eight runs each. A ninth, setting one year's wording, is raced in src/correction_scenes.tests.
- Each year's incomes, wording, corrections and the bands that it's compared with, against a plain model over long runs of random steps, in src/guide_model.tests. Other runs go through the page, which works out for itself when to ask for a reason, and through the questions on publishing and deleting a year.
- That no route tells a visitor of an example that has only been in drafts, or who made a correction and what it replaced. Those are in src/access.tests.
- That a published year prints the same for everyone, and that the comparison fits a phone. Those tests need Chromium.
- That a printed Total comes once, after all of its bands and on their sheet if they fit, and that no text overlaps or is lost (17). test/printed_sheets.mjs prints each screen that has a working on 60 sizes of paper, and reads the PDFs back. It only tries Chromium, and a new screen has to be added to it. An editor's own fields may still cut off a long text on paper, though its preview doesn't.
- That the calculator makes no call as an income is typed.
- Lost replies, crashes, and a guide of 40 years and 200 examples, each with its own wording in every year.

## What can still hint at a draft
- **The usual wording and income,** which go to a published year when the example enters it, and the wording when that year is ticked. The page asks first, and names each year and income. The editor warns of amounts and rates that are typed into the wording as digits.
- **A usual income or wording that two drafts share.** If it was written for one, it goes out when the other is published. The Publish question lists it, but the app can't tell which year it was written for, so staff have to judge, and can publish anyway. A writer's change never stops them, so one that's saved just as they answer goes out unseen. The question doesn't list an income or wording that differs from the usual one, or anything once the other draft has been deleted.
- **A gap in the examples' numbers,** which shows that another was once written, and nothing about it.

Nor does anything stop a writer from choosing a draft's figure for a published year, or giving one away in a reason.

## Ready-made parts
The lists of examples, years and people use extra/data_table. A working is a plain table, since it has a fixed order and a row of totals, and has to stay in columns on a phone. The rates form doesn't use data_table's grid, since a year's bands are checked and saved together. The history doesn't use extra/diff_view, which is made for files and documents, where this has a few lines in a narrow column. Nor does a correction, whose two versions are short prose and are shown whole, side by side, or the choice between two people's bands, which has to be in plain words. The question before a correction is a widgets/dialog with a form, since `dialog.confirm` has no field for a reason. The Publish question is one too, since `dialog.confirm` has no list, and can't change while it's open.

## Putting it online
Stet's pages are experimental, and `stet doc KNOWN.pages` lists their known bugs.

For a hosting service, run `stet release --verify --target x86_64-linux-gnu` and then `stet deploy docker`, which adds a Dockerfile and out/backup. Ship everything in out/, and give it these settings. `stet doc DEPLOY BACKUPS` has the rest.
- HOST=0.0.0.0 serves other machines, and PORT is 8080 by default. HOSTS lists the names that people call it by, separated by commas, such as notes.example.com or a router's nas.lan or nas.fritz.box. The server refuses any other, apart from an address or a local name such as localhost.
- STET_BEHIND_PROXY=https says that a proxy in front of it handles TLS. With no proxy, as on a local network, set it to `none`. Passwords and cookies then travel unencrypted.
- DATA is the folder that it saves in, which has to be on a disk that lasts. After the first start, set DATA_THERE=1, so that it won't start empty if that disk is missing. Back it up with `out/backup --from FOLDER --to NEW_FOLDER`, and never with cp. Do that before upgrading a guide from before rule 11, since the first start fixes its incomes, and the older build then can't open it. A build from before corrections can't open a guide that has one, or a year's own wording, or a first or last year. Nor can one from before the comparison, once a year has a correction about that.
- ADMIN_EMAIL and ADMIN_PASSWORD add an admin. Use an address that's yours, since its mail can reset the password. If no admin can sign in, a new address adds another.
- SMTP is the mail relay's HOST:PORT, and SMTP_LOGIN is user:password@HOST if it needs a login. MAIL_FROM is the sender's address, and SITE_URL is where a mail's links lead.
