# Under Seal

Under Seal is a web app for two lawyers who are stuck on a few contract clauses. It tells them whether there's a package of terms that both would accept, without showing what either one wants to the other side or to the mediator.

The mediator lists up to five clauses with a few options each, and opens a round. Each lawyer privately gives the options points, and seals the lowest total that their client would accept. The app then proposes the package with the greatest product of both sides' gains above those minimums. If no package suits both, it says only "no deal", and the mediator can open another round.

## Try a round
In this example, Mia mediates, Ann acts for Acme, and Bo acts for Bolt. Start the server from this folder:

    stet run

It saves its data in data/, and prints its mail instead of sending it. Once it prints `ready 8080`, open http://127.0.0.1:8080 in three separate browser profiles, one for each person.

1. **All three join.** Each chooses "Create an account", enters an email address, a name and a password such as `a-long-password`, and presses "Join". Use mia@example.com, ann@example.com and bo@example.com. The server prints a code under "Your code to join". Enter it, and press "Join" again.
2. **Mia opens the matter.** She chooses "Mediate a matter", and gives it the title "Supply deal". The first party is Acme, with ann@example.com, and the second is Bolt, with bo@example.com. She presses "Open and invite".
3. **Ann and Bo accept.** The invitation appears on each one's page, and they press "Accept".
4. **Mia lists the clauses.** With "Add a clause" and "Add an option", she enters Payment and Liability, with the options in the table below. She presses "Save clauses", and then "Open round 1".
5. **Ann and Bo score in private.** Each enters their own column, presses "Seal my points", and confirms with "Seal".

   | Clause | Option | Ann | Bo |
   |-|-|-|-|
   | Payment | 30 days | 40 | 0 |
   | Payment | 45 days | 25 | 50 |
   | Payment | 60 days | 0 | 80 |
   | Liability | Capped | 60 | 5 |
   | Liability | Uncapped | 0 | 30 |
   | Minimum total | | 45 | 30 |

6. **The app proposes "45 days" and "Capped".** Ann's page says that this is worth 85 to her, a gain of +40. Bo's says 55, a gain of +25. Mia sees the package and no points. The only other package that suits both is "60 days" and "Capped", and its gains multiply to 15 × 55 = 825, which is less than 40 × 25 = 1,000.
7. **Both lawyers accept.** Each presses "Accept this package", and confirms with "Accept". All three pages now read "Agreed terms", and offer to copy or print them.

A lawyer can also mark an option "Never", which makes it a *red line*. The mediator can add a note or a deadline, and list *conflicts*, which are two options that can't go together. Anyone may join and mediate. NOTES.md has the rest of the rules.

## What's proved
The proofs are about the server. A *sheet* is one lawyer's points, red lines and minimum for a round. A *package* is one option for each clause, and it's *possible* unless it has both options of a conflict. The *agenda* is the clauses and conflicts that the mediator is preparing. A matter's *table* is its mediator and the lawyers who have accepted.

- **The proposal** (src/bargain.stet and src/records.stet). A round has a result exactly when both sides have sealed. A proposal is possible, meets both minimums and crosses no red line. Of the packages that do all that, it has the greatest product of gains, and none is better for one side and as good for the other. There's no deal only if no package does all that. If products tie, the greater sum wins, which is proved of the search and not of the saved result.
- **Secrecy** (src/secrecy.stet). Apart from who has sealed and each round's result, no reply or refusal about matters depends on anyone else's sheet, or on whether or when they saved one. Nor does anything else that's saved about a matter, so a near miss and a hopeless round leave the same record. A matter and your list change with the clock only as a deadline passes. Only two functions can open a sheet, and the code that writes an invitation or news calls neither.
- **Strangers** (src/strangers.stet). If you aren't at a matter's table, each call that names it is refused as if it didn't exist, unless you're answering your own open invitation. Your lists have only matters that you sit at or are invited to. A disabled mediator's invitation is neither listed nor open.
- **Who may change what** (src/rules.stet), for any request, including one that's added later.
  - Only the invited address takes or declines a seat, and a seated lawyer is never replaced. Only the mediator changes the rest of a matter, opens or calls off a round, or moves a deadline. Only a side's lawyer changes its sheet, seals or answers for it.
  - A round opens only once both lawyers are seated and the one before it has failed, and none opens after the 20th. The matter's title and background are fixed from round 1. It closes only if it has no rounds or its last one has failed, and then never changes.
  - A round's clauses, conflicts, note and result never change. No seal goes on after the deadline or comes off after the result, and a sheet doesn't change while it's sealed. An answer comes only after a proposal, and never changes. A round is agreed only when both sides have accepted.
- **What you send is what counts** (src/sheets.stet, src/proposals.stet, src/rounds.stet and src/invitations.stet).
  - Saving, sealing or keeping points saves exactly the sheet that was sent, which is the one you get back. Each is refused from a window that shows an older sheet. Saving and keeping change nothing but sheets.
  - Otherwise, if your sheet fits the clauses and isn't sealed, you can seal it exactly when the round is being scored, its deadline hasn't passed, and it accepts some possible package. You can keep it exactly when the round was called off and you haven't saved in a later one. You can unseal exactly while the round is being scored.
  - Your first answer to an open proposal goes through as you gave it. An invitation seats you only if you accept, and for the client that you were shown.
  - A round opens only on the agenda that the mediator saw, and only if that has a possible package. A call-off is refused unless the mediator was shown the round's true stage, and who has accepted.
- **What you're sent** (src/overview.stet, share/clauses.stet and src/docket.stet). Everyone at the table gets their own role, the parties, the three addresses, and every round with its saved clauses, conflicts, seals, answers and result. Only the mediator gets the agenda with those. A package is put into the words of the options that it picks. A list asks only the mediator for a round, and only if the agenda has a possible package. It asks them to revise the conflicts only if it has none.
- **Carrying a sheet to new clauses** (src/carry_over.stet). An option has the points that were given to the same words under the same title, or else it's marked and starts at 0. A red line goes to the same words and to no others, or else it's listed as lost.
- **Last activity** (src/activity.stet and src/timekeeping.stet). The table shares one time, which moves only for a change to the matter or its rounds, and not for a sheet or the agenda. Your list gives the later of that and the time of your own sheets or agenda. Once you've changed a matter, your time for it is no earlier than that change. No work moves anyone's time backward, or moves another matter's. The list has the matters that are marked as your move first, and then goes by latest activity and latest opening.

The proofs trust Stet's libraries to say who is calling, to store the rows and to carry the replies, and they say nothing of a call that panics. Those about secrecy, strangers and each person's last activity go through today's four queries and fourteen mutations about matters, so a new one has to be added to them.

## What's checked as the server runs
- The three people have different accounts, and the clauses, options, conflicts and points are within their limits.
- Both sheets fit a round's clauses, whenever its result is worked out.
- A profile has the address that its account signs in with, and only staff can save someone else's.
- The rounds that another release saved agree with their sheets. If one doesn't, the server doesn't start, and its log says what to do. That check repeats each round's search, so a change to how ties are broken has to allow for old results.

## What's only tested
- **Everything that the page sends and shows.** That includes the example above, its totals and chart, its confirmations, cleaning a paste, the order in which an option's words are drawn, the copied terms, its printouts, and keeping points off the device.
- **The rest of secrecy.** Calls about accounts tell nothing of points or matters, and nothing else in a stranger's lists or their own new matter hints at someone else's. No other reply tells the lawyers of the agenda. Other people's open pages are sent nothing when a lawyer saves or keeps points.
- **The rest of each reply.** The other allowed calls go through, your lists leave nothing out, and they mark the right matters as your move. An overview's names, notes and status are right, and so are the words of a refusal.
- **The rest of carrying.** The tests cover which texts count as the same words, that the right sheet reaches the lawyer with its minimum and its notices, and when they're asked to check that minimum.
- **The rest of last activity.** A sheet or an agenda gets no later time than that of its save, and refusals and changes to accounts move no time.
- **The other rules.** These are ties in both product and sum, which conflicts are valid and how they follow an edit, repeated clauses, hidden characters, setting deadlines, the limits on matters, invitations and deadline changes, and who is mailed what.
- **Faults and old data.** The tests cover races, lost replies and restarts, and open data from before red lines and from before last activity.

## What it can't hide
- A result is itself a clue. "No deal" tells you that the other side rejects every package that you'd accept, and a lawyer who accepts only one package learns whether the other side does too. A lawyer who seals all zeros is proposed the other side's favorite package, and can then decline it. Red lines make such a probe easier, since they can narrow a sheet to any one package. But a result doesn't say whether a minimum or a red line was in the way.
- It can't tell that two addresses are one person's. Nor does it check names, or notice letters that only look alike. Every matter shows all three confirmed addresses, and a seal's confirmation repeats the other two, so check them with the people themselves before you seal.
- Whoever can read the server's files or its mail can get at the points, which aren't encrypted. So the server shouldn't be run by a party or by the mediator.
- No test or proof covers how long a reply takes.

## Limits
- Only an ASCII address can be invited as a lawyer.
- A pasted control code becomes a space, unless it's one that word processors use for a break or a hyphen. The app can't know what it meant, so read what you've pasted before you save it.
- A title drops an ordinary newline at the very end of a paste, as browsers do. So if you paste that just before other text, the two are joined.
- How copied terms look is up to the program that they're pasted into. Their no-break spaces are made plain, so a long figure may wrap. They have no direction marks, so after a Hebrew or Arabic title it may draw an option's figures in another order than the page does.
- Stet's support for pages is experimental, and Chromium is the only real browser that the tests use.

## Putting it online
Run `stet release --target x86_64-linux-gnu`, ship everything in out/, and start out/main with the settings below. It starts with none, but nobody can join until it can send mail.
- HOST=0.0.0.0 serves other machines, and PORT is 8080 by default. HOSTS lists the names that people call it by, separated by commas, such as notes.example.com or a router's nas.lan or nas.fritz.box. The server refuses any other, apart from an address or a local name such as localhost.
- STET_BEHIND_PROXY=https says that a proxy in front of it handles TLS. With no proxy, as on a local network, set it to `none`. Passwords and cookies then travel unencrypted.
- DATA is the folder that it saves in, which has to be on a disk that lasts. After the first start, set DATA_THERE=1, so that it won't start empty if that disk is missing.
- ADMIN_EMAIL and ADMIN_PASSWORD add an admin. Use an address that's yours, since its mail can reset the password. If no admin can sign in, a new address adds another.
- SMTP is the mail relay's HOST:PORT, and SMTP_LOGIN is user:password@HOST if it needs a login. MAIL_FROM is the sender's address, and SITE_URL is where a mail's links lead. To print the mail instead, set SMTP=log.

Staff and admins only manage accounts, and the app works without any. Admins give roles, and can demote or disable each other.

Three more steps need Stet's extra tools, which are a separate download. Adding `--verify` to the release checks the build, and `stet deploy docker` then adds a Dockerfile and out/backup. Back the data up with `out/backup --from FOLDER --to NEW_FOLDER`, and never with cp.

## The code
- share/ has what the server and the page both use: clauses, conflicts, packages, sheets and the handling of words.
- src/ is the server. Start at bargain.stet, then state.stet and rules.stet for the data, and access.stet for who may do what. The page's tests are in src/screens/.
- site/ is the page, which starts in site/src/app.stet.
- test/ has scripts that run the built server.

These commands work on it:

    stet run --watch                  # serves it at http://127.0.0.1:8081, and takes each edit
    stet prove --thorough
    stet test --thorough --scripts    # needs Node 22.15 or later, Chromium and Python 3

The page uses Stet's look, data table, sortable list, tabs, dialogs, menus, toasts, avatars and icons. It leaves the combobox, since suggesting lawyers would tell a stranger who has an account, and a plain select holds the 25 options that a conflict can name. It leaves diff_view, since marking the new options tells a lawyer what to score again. Hints are written out, so there are no tooltips. Stet has no chart, so that's a small SVG.
