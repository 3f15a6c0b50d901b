# Under Seal

A web app for two lawyers who are stuck on a few contract clauses. A mediator lists the clauses, their options and any conflicts, which are two options that can't go together. Each lawyer privately gives the options points, marks any as "Never" (a red line), and seals the lowest total that their client would accept. The app then proposes the package with the greatest product of both sides' gains, or says only "no deal", and the mediator can open another round.

    stet run --watch                  # serves it at http://127.0.0.1:8081, and prints its mail
    stet prove --thorough
    stet test --thorough --scripts    # needs Node 22.15 or later, Chromium and Python 3

To try it, create three accounts in three browser profiles, with the codes that it prints. In one, choose "Mediate a matter" and invite the other two addresses. Only an ASCII address can be invited as a lawyer. A built server starts with no settings, but nobody can join until it can send mail, or has `SMTP=log` to print it.

## What's proved
These rules are about the server. That the page sends what you entered, and shows what it's sent, is only tested. A *sheet* is one lawyer's points, red lines and minimum for a round. A *package* is one option for each clause, and it's *possible* unless it has both options of a conflict. A *mutation* is a request that saves something, and a matter's *table* is its mediator and the lawyers who have accepted.

- **The proposal** (src/bargain.stet), for any clauses, conflicts and two sheets.
  - It's a possible package, meets both minimums, and has no option that either side marked "Never".
  - Of the packages that do all that, it has the greatest product of gains above the minimums. None of them is better for one side and as good for the other.
  - There's no deal only if no package does all that.
  - If products tie, the greater sum of gains wins.
- **Each saved round** (src/records.stet) has a result exactly when both sides have sealed. That result follows the first three rules above, for the round's own clauses, conflicts and sealed sheets. The rule for ties is proved only of the search, and not of the saved result.
- **What may change** (src/state.stet), for every mutation, including any that's added later.
  - Only the account with the invited address takes or declines a seat, and a seated lawyer is never replaced. No invitation is answered while its mediator is disabled.
  - Only the mediator changes the rest of a matter, such as its draft clauses or an invitation's address. The title and the background are fixed from round 1.
  - A matter closes only if it has no rounds or its last one has failed. It then stays as it is, and gets no more rounds.
  - Only the mediator opens a round, calls it off or moves its deadline. A round opens only once both lawyers are seated and the one before it has failed, and none opens after the 20th.
  - Only a side's lawyer changes its sheet, seals or answers for it. A sheet doesn't change while it's sealed, and a seal stays on once there's a result.
  - No seal goes on once the round's deadline has passed.
  - An answer comes only after a proposal, and never changes.
  - A round's clauses, conflicts, note and result never change, and it counts as agreed only when both sides have accepted.
- **What you send is what counts** (src/sheets.stet, src/proposals.stet, src/rounds.stet and src/invitations.stet).
  - Saving, sealing or keeping points saves exactly the sheet that was sent, and that's the one you get back for that round. Each is refused from a window that shows an out-of-date sheet. Saving and keeping change nothing but sheets.
  - From an up-to-date window, you can seal exactly when the round is being scored, its deadline hasn't passed, you haven't sealed, and your sheet fits the clauses and accepts some possible package.
  - You can unseal exactly while the round is being scored.
  - From an up-to-date window, you can keep points exactly when the round was called off, your sheet fits its clauses, and you haven't sealed it or saved in a later round.
  - A call-off is refused unless the mediator's window shows the round's true stage, and who has accepted its proposal.
  - Your first answer to an open proposal goes through, as you gave it.
  - A round opens on the clauses and the conflicts that the mediator saw, and only if they leave a possible package.
  - Answering an invitation seats you only if you accepted, and then for the client that you were shown.
- **Carrying points and red lines** (src/carry_over.stet), when a sheet is carried to new clauses.
  - An option has the points that were given to the same words under the same title. If there were none, it's marked and starts at 0.
  - A red line goes to the option with the same words if there is one, and is otherwise listed as lost. No other option gets one.
  - Which texts count as the same words is only tested. So is that the right sheet is carried, with its minimum, and that it and those lists reach the lawyer.
- **The mediator's move** (src/docket.stet). A list asks for a round only if the saved conflicts leave a possible package, and asks to revise them only if they leave none. Nobody but the mediator is asked either. That it does ask is only tested.
- **What you're sent of a matter** (src/overview.stet and share/clauses.stet). Everyone at the table gets their own role, the mediator's address, each side's party and invited address, and every round with its saved clauses, conflicts, seals, answers and result. Only the mediator gets the draft clauses and conflicts with those. A package is put into the words of the options that it picks.
- **Last activity** (src/state.stet, src/activity.stet, src/docket.stet and src/timekeeping.stet).
  - Everyone at the table shares one time, which moves up to each change to the matter or its rounds, and for nothing else. Sheets and draft clauses don't count toward it.
  - Your list gives the later of that time and the one recorded for your own sheets or draft clauses. Saving draft clauses moves nobody's time but the mediator's.
  - Once you've changed a matter, a round or a sheet, your time for that matter is no earlier than the change.
  - No work on a matter moves anyone's time backward, whatever the clock says, or moves another matter's.
  - The list has the matters that are marked as your move first, and then goes by latest activity and latest opening.
- **Secrecy** (src/secrecy.stet). Everyone at the table can see who has sealed, and each round's result. Apart from that:
  - No reply or refusal about matters depends on anyone else's sheet, or on whether or when they saved one. Nor does anything else that's saved about a matter, so a near miss and a hopeless round leave the same record.
  - A matter and your list of matters change with the clock only as a deadline passes.
  - Only two functions, in src/envelopes.stet, can open a sheet, and the code that writes an invitation or news calls neither.
- **Strangers** (src/strangers.stet). If you aren't at a matter's table, each call that names it is refused just as if it didn't exist, unless you're answering your own open invitation. Your lists have only matters that you sit at or are invited to. A disabled mediator's invitation is neither listed nor open.

The proofs trust Stet's libraries to say who is calling, to store the rows and to carry the replies, and they say nothing of a call that panics. Those about secrecy, strangers and each person's last activity go through today's four queries and fourteen mutations about matters, so a new one has to be added to them.

## What's checked as the server runs
- That the three people have different accounts, and the limits on clauses, options, conflicts and points.
- That both sheets fit a round's clauses, whenever its result is worked out.
- That a profile has the address that its account signs in with, and that only staff can save someone else's.
- That the rounds which another release saved agree with their sheets. If one doesn't, the server doesn't start, and its log says what to do. That check repeats each round's search, so a change to how ties are broken has to allow for old results.

## What's only tested
- That the other allowed calls go through at all, that your lists leave nothing out, and which matters they mark as your move. The rest of an overview, such as its names, notes and status.
- That the calls about accounts tell nothing of points or matters, and that nothing else in a stranger's lists or their own new matter hints at someone else's.
- That no other reply tells the lawyers of draft clauses or conflicts.
- That a sheet or the mediator's draft is given no later time than that of its save, and that refused requests and changes to accounts leave the times alone.
- The time that a matter from before last activity starts from (src/activity.tests and test/upgrade_activity.py).
- That other people's open pages are sent nothing when a lawyer saves or keeps points.
- That a conflict is refused unless it's new and between two of the draft's options from different clauses, and that it follows them or goes with them as the draft is edited.
- The words of a refused seal, and when a lawyer is asked to check their minimum.
- That data from before red lines and conflicts opens with the same results (test/upgrade_red_lines.py).
- Who is mailed, when and in what words.
- Ties in both product and sum, setting deadlines, repeated clauses, refusing hidden characters and cleaning them out of a paste, the limits on matters, invitations and deadline changes, races, lost replies and restarts.
- Everything that the page sends and shows, including its times of last activity and sorting by them, its totals, its chart, its lists of conflicts and red lines, the order in which an option's words are drawn (test/reading_order.py), the copied terms, its confirmations, its offer to keep points and its printouts, and that it asks the browser not to remember points or red lines.

## What it can't hide
- A result is itself a clue. "No deal" tells you that the other side rejects every package that you'd accept, and a lawyer who accepts only one package learns whether the other side does too. A lawyer who seals all zeros is proposed the other side's favorite package, and can then decline it. Red lines make such a probe easier, since they can narrow a sheet to any one package. But a result doesn't say whether a minimum or a red line was in the way.
- It can't tell that two addresses are one person's. Nor does it check names, or notice letters that only look alike. Every matter shows all three confirmed addresses, and a seal's confirmation repeats the other two, so check them with the people themselves before you seal.
- Whoever can read the server's files or its mail can get at the points, which aren't encrypted. So the server shouldn't be run by a party or by the mediator.
- No test or proof covers how long a reply takes.

## Limits on keeping words the same
- A pasted control code becomes a space, unless it's one that word processors use for a break or a hyphen. The app can't know what it meant, so read what you've pasted before you save it.
- How copied terms look is up to the program that they're pasted into. They have no direction marks, so after a Hebrew or Arabic title it may draw an option's figures in another order than the page does.

## The code
- share/ has what the server and the page both use: clauses, conflicts, packages, sheets and the handling of words.
- src/ is the server. Start at bargain.stet, then state.stet and rules.stet for the data, and access.stet for who may do what. The page's tests are in src/screens/.
- site/ is the page, which starts in site/src/app.stet.

The page uses Stet's look, data table, sortable list, tabs, dialogs, menus, toasts, avatars and icons. It leaves the combobox, since suggesting lawyers would tell a stranger who has an account, and a plain select holds the 25 options that a conflict can name. It leaves diff_view, since marking the new options tells a lawyer what to score again. Hints are written out, so there are no tooltips. Stet has no chart, so that's a small SVG.

Staff and admins only manage accounts, and the app works without any. Admins give roles, and can demote or disable each other.

## Putting it online
Stet's pages are experimental, and `stet doc KNOWN.pages` lists their known bugs.

For a hosting service, run `stet release --verify --target x86_64-linux-gnu` and then `stet deploy docker`, which adds a Dockerfile and out/backup. Ship everything in out/, and give it these settings. `stet doc DEPLOY BACKUPS` has the rest.
- HOST=0.0.0.0 serves other machines, and PORT is 8080 by default. HOSTS lists the names that people call it by, separated by commas, such as notes.example.com or a router's nas.lan or nas.fritz.box. The server refuses any other, apart from an address or a local name such as localhost.
- STET_BEHIND_PROXY=https says that a proxy in front of it handles TLS. With no proxy, as on a local network, set it to `none`. Passwords and cookies then travel unencrypted.
- DATA is the folder that it saves in, which has to be on a disk that lasts. After the first start, set DATA_THERE=1, so that it won't start empty if that disk is missing. Back it up with `out/backup --from FOLDER --to NEW_FOLDER`, and never with cp.
- ADMIN_EMAIL and ADMIN_PASSWORD add an admin. Use an address that's yours, since its mail can reset the password. If no admin can sign in, a new address adds another.
- SMTP is the mail relay's HOST:PORT, and SMTP_LOGIN is user:password@HOST if it needs a login. MAIL_FROM is the sender's address, and SITE_URL is where a mail's links lead.
