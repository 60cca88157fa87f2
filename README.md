# Examples That Still Add Up

This web app is a New Zealand tax office's book of worked examples. Each example has an invented income and a point to make, such as reaching the third band. The app works it out band by band for every tax year. When new rates mean that an example no longer makes its point, the app finds it and says which incomes would work.

**Technical staff** enter each year's bands and rates as a draft, and then publish them. **Writers** write the examples and mend them. **Visitors** need no account to read or print a published year, or to try an income of their own. **Admins** invite the staff, and can't do their jobs.

## Finding and mending an example
You need Stet, and Node 22.15 or later. Start the server from this folder, and open http://127.0.0.1:8080.

    ADMIN_EMAIL=admin@example.com ADMIN_PASSWORD=a-long-password stet run

1. **Invite the staff.** Press Staff sign-in, and give that address and password. Under People, invite Wiri at wiri@example.com as a Writer, and Tama at tama@example.com as Technical staff. With no mail settings, the server prints a link for each of them.
2. **Write an example.** Open Wiri's link, choose a password, and sign in as Wiri. Under Examples, press Write an example. Call it Aroha, have it reach the third band, and give it a usual income of 55,000. For the situation, type `Aroha earns [income] and pays [tax].` Press Save, and then Publish.
3. **Publish a year.** Open Tama's link, and sign in as Tama in the same way. Under Rates, press Start a year, and make it end in 2027. Press Add a band four times. Enter limits of 15,600, 53,500, 78,100 and 180,000, and rates of 10.5, 17.5, 30, 33 and 39. Save the draft, and publish it. The Guide now says "Aroha earns $55,000 and pays $8,720.50."
4. **Draft new rates.** Start another year, which begins with the same bands. Raise the limit of band 2 to 58,000, and save the draft. The page says "With these bands, 1 example needs mending".
5. **Mend the example.** Sign out, sign in as Wiri, and open Review. It says "$55,000 lands in the second band", and that incomes of $58,001 to $78,100 would work. It suggests $59,000, so press Use in 2027–28.
6. **Publish the new rates.** Sign in as Tama again, and publish 2027–28 from Rates. Then sign out, and choose that year in the Guide. Aroha earns $59,000 there, and pays $1,638.00 + $7,420.00 + $300.00 = $9,358.00. In 2026–27 she still earns $55,000.

The $55,000 is Aroha's *usual* income, and the $59,000 was *chosen* for one year. A writer can choose a year's wording too, or give an example a first or a last year. Once a year and an example are both published, its income and wording there are *fixed*, so new usual ones don't reach them. Changing what visitors read then takes a *correction*, which that year's guide lists with the writer's reason.

NOTES.md has the rules, and AGENTS.md shows a programmer around the code.

## What's proved
`stet prove` shows that these are true of the arithmetic and the server, for every input. The numbers are those of the rules in NOTES.md.

- **The sums are right (1, 2, 15).** Every dollar falls in exactly one band, and each band's tax is right to the nearest cent. The amounts add up to the total as they're written. The difference from the year before is exact, and the right way round.
- **Every miss is found (3).** The Review lists just the examples that are in a year and miss their point there. The range that it offers has every income that would work, and no other.
- **Visitors get just what's published (5, 6, 16).** A year's guide has exactly the published examples that are in it and make their point. Nothing in a draft year affects what the guide sends them. Before staff publish a year, they're sent each of its examples that has a usual income or wording that visitors can't yet read, if there's another draft that it could give away.
- **Each role keeps to its job (4, 9).** Only technical staff can change rates, and only writers can change examples. Starting a year does copy incomes into it, and deleting one erases its incomes and wording.
- **What has gone out stays put (7, 11).** A year is published with exactly its draft's rates, which can't change unless it's withdrawn. A fixed income changes only when a writer sets that one, and saving an example alters a fixed wording only in a year that they tick.
- **Nobody overwrites a colleague unawares (10, 12, 18).** Saving, publishing, withdrawing or deleting is refused if what it acts on is no longer as the person saw it. Deleting a draft is also refused if what would be lost has changed. Wording is compared by its hash there, and it's only tested that different wordings have different hashes.
- **The record is complete (8, 13, 14).** Each change to a year's rates or status is recorded, with who made it. While a year stays published, it gets a true correction whenever an example reads differently there, or its comparison comes or goes. Neither record is ever altered.

The proofs trust Stet's store and sign-in, and say nothing of timing, or of a call that panics. They don't cover upgrades, so a new build could change how a published year reads with no correction. The server also checks the rules in src/state.stet on every change, and saves nothing that breaks one. That only an admin can set someone else's name is checked there, and isn't proved.

## What's only tested
`stet test --scripts` runs the tests, some of which need Chromium.

- **The page is only tested.** That includes which figures it shows where, what its questions and Keep mine say (18), and that it sends the server what it showed. The steps above are one of the tests.
- **So are accounts, words, dates and order,** such as the commas in an amount, which tax year today is in, and the order of the corrections.
- **Other ways of learning about a draft,** such as from a refused change, are tested by asking the server the same things with and without one.
- **Printing (17)** is tested on 60 sizes of paper, though only in Chromium.
- **The server is compared with plain models,** over long runs of random steps and with several people acting at once. Other tests lose replies, crash it, open data from an older build, and fill it with 40 years and 200 examples.

## Limits
- **Admins are trusted.** One can invite a second address of their own under any name, and so change rates and examples. The history then shows that name. Any admin can demote or disable another.
- **A usual income or wording can hint at a draft,** since it belongs to no year. It goes out when the example enters a published year or that year is ticked, and the page asks first. It also goes out when another draft is published. The Publish question lists it then, but staff have to judge, and can publish anyway. The list leaves out one that differs from the usual, and is empty once the other draft has been deleted.
- **Nothing stops a writer from giving a draft away,** by choosing its figure for a published year or naming it in a reason. A gap in the examples' numbers also shows that another was once written.
- **A writer's change never stops a year from being published or withdrawn,** since rates have to go out on the day. So one that's saved just as technical staff answer goes out unseen.
- **"Withdrawn and reissued" doesn't say what changed** while the year was withdrawn.
- **Keep mine doesn't put back a top rate that only a colleague changed.** If they also added a band, your five bands may end at the rate that they meant for a sixth. The form marks the changed rate, and "Mine" shows it before you choose.
- **An unsaved example waits in the browser unencrypted,** so someone who looks in its storage could read it until its writer signs out.
- **Printing an editor may cut off a long text** in its fields, though not in its preview.

## Putting it online
Stet's pages are experimental, and `stet doc KNOWN.pages` lists their known bugs.

For a hosting service, run `stet release --verify --target x86_64-linux-gnu` and then `stet deploy docker`, which adds a Dockerfile and out/backup. Ship everything in out/, and give it these settings. `stet doc DEPLOY BACKUPS` has the rest.
- HOST=0.0.0.0 serves other machines, and PORT is 8080 by default. HOSTS lists the names that people call it by, separated by commas, such as guide.example.com or a router's nas.lan or nas.fritz.box. The server refuses any other, apart from an address or a local name such as localhost.
- STET_BEHIND_PROXY=https says that a proxy in front of it handles TLS. With no proxy, as on a local network, set it to `none`. Passwords and cookies then travel unencrypted.
- DATA is the folder that it saves in, which has to be on a disk that lasts. After the first start, set DATA_THERE=1, so that it won't start empty if that disk is missing. Back it up with `out/backup --from FOLDER --to NEW_FOLDER`, and never with cp.
- ADMIN_EMAIL and ADMIN_PASSWORD add an admin. Use an address that's yours, since its mail can reset the password. If no admin can sign in, a new address adds another.
- SMTP is the mail relay's HOST:PORT, and SMTP_LOGIN is user:password@HOST if it needs a login. MAIL_FROM is the sender's address, and SITE_URL is where a mail's links lead. With SMTP=log, a release prints each mail instead.

Back up before you upgrade, since an older build may not open the guide afterwards. One from before rule 11 can't once a newer one has started and fixed its incomes. One from before corrections can't open a guide that has a correction, a year's own wording, or a first or last year. Nor can one from before the comparison, once a year has a correction about that.

## Ready-made parts
The lists of examples, years and people use extra/data_table. A working doesn't, since it has a fixed order and a row of totals, and nor does the rates form, whose bands are saved together. The history, the corrections and the choice between two people's bands are a few plain lines, so they don't use extra/diff_view. The questions before a correction and before publishing a year are built on widgets/dialog, since `dialog.confirm` has no field or list.
