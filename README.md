# Under Seal

A web app for two lawyers who are stuck on a few contract clauses. A mediator lists the clauses and their options. Each lawyer privately gives the options points, and seals the lowest total that their client would accept. The app then proposes the package with the greatest product of both sides' gains, or says only "no deal", and the mediator can open another round.

    stet run --watch                  # serves it at http://127.0.0.1:8081, and prints its mail
    stet prove --thorough
    stet test --thorough --scripts    # needs Node 22.15 or later, Chromium and Python 3

To try it, create three accounts in three browser profiles, with the codes that it prints. In one, choose "Mediate a matter" and invite the other two addresses. A built server starts with no settings, but nobody can join until it can send mail, or has `SMTP=log` to print it.

## What's proved
- **The proposal** (src/bargain.stet). For any clauses and any two sheets of points, it picks one option for each clause and meets both minimums. No acceptable package has a greater product of gains, and no package at all is better for one side and as good for the other. There's no deal only if no package meets both minimums.
- **What's saved** (src/state.stet), for every mutation:
  - A lawyer takes their own seat, and is never replaced.
  - Only the mediator opens a round, calls it off or moves its deadline.
  - Only a side's lawyer changes its points, seals or answers for it, and points don't change while they're sealed.
  - A round gets a result only when both sides have sealed, and a proposal meets the minimum on each seated lawyer's own sheet.
  - A round's clauses and result never change, and it counts as agreed only when both sides have accepted.
- **Secrecy** (src/secrecy.stet). What the server sends you of a matter, your lists and your own sheet doesn't depend on anyone else's sheet, except through a round's saved result. Saving a draft changes nothing but the sheets. A near miss and a hopeless round leave the same record. The compiler also checks that only the two functions in src/envelopes.stet can open a sheet.

## What's only tested
- That the second seal always runs the search on that round's clauses and saves its answer, and that allowed calls go through at all.
- That a mutation's reply or refusal, and the mail, tell nothing of the other side's points.
- That strangers can't see a matter, and that only the invited address can take a seat.
- Exact ties, deadlines, closing a matter, carrying points to the next round, races, lost replies and restarts.
- Everything that the page shows, including its totals, its chart and its printout.

That the three people have different accounts is checked whenever a matter is saved.

## What it can't hide
- A result is itself a clue. "No deal" tells you that the other side rejects every package that you'd accept, and a lawyer who accepts only one package learns whether the other side does too.
- It can't tell that two addresses are one person's. Every matter shows all three confirmed addresses, so check them before you seal.
- Whoever can read the server's files or its mail can get at the points, which aren't encrypted. So the server shouldn't be run by a party or by the mediator.
- Nothing checks how long a reply takes.

## The code
- share/ has what the server and the page both use: clauses, packages and sheets.
- src/ is the server. Start at bargain.stet, then state.stet and rules.stet for the data, and access.stet for who may do what. The page's tests are in src/screens/.
- site/ is the page, which starts in site/src/app.stet.

The page uses Stet's look, data table, sortable list, tabs, dialogs, menus, toasts, avatars and icons. It leaves the combobox, since suggesting lawyers would tell a stranger who has an account, and diff_view, since marking the new options tells a lawyer what to score again. Hints are written out, so there are no tooltips. Stet has no chart, so that's a small SVG.

Staff and admins only manage accounts, and the app works without any. Admins give roles, and can demote or disable each other.

## Putting it online
Stet's pages are experimental, and `stet doc KNOWN.pages` lists their known bugs.

For a hosting service, run `stet release --verify --target x86_64-linux-gnu` and then `stet deploy docker`, which adds a Dockerfile and out/backup. Ship everything in out/, and give it these settings. `stet doc DEPLOY BACKUPS` has the rest.
- HOST=0.0.0.0 serves other machines, and PORT is 8080 by default. HOSTS lists the names that people call it by, separated by commas, such as notes.example.com or a router's nas.lan or nas.fritz.box. The server refuses any other, apart from an address or a local name such as localhost.
- STET_BEHIND_PROXY=https says that a proxy in front of it handles TLS. With no proxy, as on a local network, set it to `none`. Passwords and cookies then travel unencrypted.
- DATA is the folder that it saves in, which has to be on a disk that lasts. After the first start, set DATA_THERE=1, so that it won't start empty if that disk is missing. Back it up with `out/backup --from FOLDER --to NEW_FOLDER`, and never with cp.
- ADMIN_EMAIL and ADMIN_PASSWORD add an admin. Use an address that's yours, since its mail can reset the password. If no admin can sign in, a new address adds another.
- SMTP is the mail relay's HOST:PORT, and SMTP_LOGIN is user:password@HOST if it needs a login. MAIL_FROM is the sender's address, and SITE_URL is where a mail's links lead.
