# Examples That Still Add Up

A New Zealand tax office's guidance book, whose worked examples keep up with the rates.

- **Technical staff** enter each year's bands as a draft, see which examples those would break, and publish it.
- **Writers** give each example an income, a purpose, and wording with placeholders such as `[tax]`. The Review screen lists the examples that miss their point in a year, and the incomes that would work. A writer can mend one for just that year.
- **Visitors** read or print the guide for any published year, and can try an income of their own.

## Starting it
    ADMIN_EMAIL=you@example.com ADMIN_PASSWORD=… stet run --watch    # then open http://127.0.0.1:8081

That needs Node 22.15 or later. Sign in, and under People invite one of the technical staff and a writer, since an admin can't do their jobs. With no mail settings, `stet run` prints each invitation, and a release does so if you set SMTP=log. Any admin can demote or disable another.

NOTES.md has the rules and the open questions. The arithmetic is in share/, the server in src/ and the page in site/. Start reading at share/bands.stet, src/state.stet and src/access.stet.

## What's proved
`stet prove` shows that:
- Every dollar of an income falls in exactly one band. Each line of a working has just its band's dollars, taxed at its rate to the nearest cent, and the lines add up to the income and to the total tax. That's never negative, or more than the income.
- The range of incomes for a purpose has every income that would work and no other, and the suggested income is in it.
- Given an example's income and a year's bands, the review counts it as a miss exactly when it misses its point. The guide never includes one that does.
- The guide's two queries give a visitor the same answers and refusals, whatever the drafts and the history hold.
- No mutation lets anyone but technical staff change a year's rates or its status, or anyone but a writer change an example. A year is published exactly as drafted, and its rates don't change while it's published. Each change of rates adds to that year's history, whose entries are never edited or removed.

## What's only tested
`stet test --scripts` covers:
- All that the page shows, including writing amounts as text, filling in placeholders, and that the printed amounts add up.
- Finding the right income for a year, leaving unpublished examples out of the guide, and that the guide includes the rest.
- That no other route tells a visitor anything about a draft.
- That each role can do its own job, and that a history entry has the right name and rates.
- Screens that are out of date, people acting at once, lost replies and crashes.

Nothing stops a writer from typing a draft's figure into a published example's wording or usual income. The editor warns of amounts and rates that are typed into the wording.

## Ready-made parts
The lists of examples, years and people use extra/data_table. A working is a plain table, since it has a fixed order and a row of totals, and has to stay in columns on a phone. The rates form doesn't use data_table's grid, since a year's bands are checked and saved together. The history doesn't use extra/diff_view, which is made for files and documents, where this has a few lines in a narrow column.

## Putting it online
Stet's pages are experimental, and `stet doc KNOWN.pages` lists their known bugs.

For a hosting service, run `stet release --verify --target x86_64-linux-gnu` and then `stet deploy docker`, which adds a Dockerfile and out/backup. Ship everything in out/, and give it these settings. `stet doc DEPLOY BACKUPS` has the rest.
- HOST=0.0.0.0 serves other machines, and PORT is 8080 by default. HOSTS lists the names that people call it by, separated by commas, such as notes.example.com or a router's nas.lan or nas.fritz.box. The server refuses any other, apart from an address or a local name such as localhost.
- STET_BEHIND_PROXY=https says that a proxy in front of it handles TLS. With no proxy, as on a local network, set it to `none`. Passwords and cookies then travel unencrypted.
- DATA is the folder that it saves in, which has to be on a disk that lasts. After the first start, set DATA_THERE=1, so that it won't start empty if that disk is missing. Back it up with `out/backup --from FOLDER --to NEW_FOLDER`, and never with cp.
- ADMIN_EMAIL and ADMIN_PASSWORD add an admin. Use an address that's yours, since its mail can reset the password. If no admin can sign in, a new address adds another.
- SMTP is the mail relay's HOST:PORT, and SMTP_LOGIN is user:password@HOST if it needs a login. MAIL_FROM is the sender's address, and SITE_URL is where a mail's links lead.
