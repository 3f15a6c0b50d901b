# Reviews

## 8 January 2027, at 315ba4b
I found one small bug. I found no wrong proposal, no lost points and no leak beyond those that README.md names.

### What I tried
All of it was on the built server, with the page in Chromium.
- 300 random rounds with conflicts, red lines and many ties. Each result matched a separate brute-force search.
- A stranger, an admin, a repeated request, someone else's repeat key, both seals racing a call-off, and killing the server.
- Whether a saved draft shows in the others' replies, headers or live updates. It doesn't.
- Two windows on one sheet or one draft, a slow save, a 40-second outage, a call-off during a confirmation, keeping points after the next round has opened, printing, and Back after signing out.
- Odd numbers and text, deadlines in the year 9999 and in a skipped hour, the largest round, and sorting 60 matters by last activity as they change.

### Bugs
1. **A paste can join two numbers, with no warning.**
   - Input: Mia pastes `As in Schedule 2`, a vertical tab (U+000B) and `30 days after delivery` into an option, and saves. Some editors copy a soft line break as that character.
   - Right answer: a line break or a space between the two, or a refusal. NOTES.md has the page drop hidden characters, but this one separates words, and the server itself counts it as a line break ("has to be on one line").
   - What it did: the field, the saved clause and the lawyers' form all read "As in Schedule 230 days after delivery". A page break (U+000C) and U+0085 join words too.

### For the owner to decide
- **One round can reveal the other side's favorite package.** Bo sealed all zeros with a minimum of 0, and was proposed Ann's best package, which he's free to decline. The seal's confirmation warns of this. Should a sheet with no preferences be refused?
- **A mediator can sit as a lawyer under a second address.** mia@example.com invited mia+bolt@example.com, accepted, and ran that same probe on Ann. Ann's only protection is to check the addresses.
- **Points and minimums are readable in the data folder,** as plain JSON, and so to whoever holds a copy of it.
- **The three people can see three different times of last activity.** They did after Mia redrafted and Bo kept his points. These are the two open questions in NOTES.md.
- **An option's line breaks are shown as spaces, but "Copy" keeps them.** With the option `£5,000 a month`, a new line and `Liability: Uncapped`, the proposal shows one line under "Fees". In the copied terms, the second line looks like a clause of its own.
- **"Unseal and revise" works after the deadline, with one click and no question.** The lawyer then can't seal again unless the mediator extends it.
- **A long web address in an option runs out of "The worst you'd accept",** and makes the page scroll sideways, even at 1,280 pixels.

README.md also says that nothing covers how long a reply takes. In 120 failed rounds of the largest size, the second seal took about 5.5 ms whether red lines or a minimum were in the way.

## 8 January 2027, second review, at ddff8ce
I looked where the review above didn't, and found one small bug in how options are shown. I found no leak, and no saved data that was lost. The paste bug above is still there: U+001E, which Word uses for a non-breaking hyphen, turns `10-20 days` into "1020 days".

### What I tried
All of it was on the built server, with the page in Chromium.
- A shared computer, with unsaved points on the screen: the session ending, the other lawyer signing in over it or in another tab, a sign-out in another tab, and a call-off while signed out. I also searched the browser's files for points and red lines, and found none.
- Canceling a seal, sealing in another window, closing the matter under an open form, and leaving unsaved clauses by a link, a reload or closing the tab.
- Mail through a relay of my own: an outage with a kill, 40 deferred addresses among good ones, and addresses with capitals, quotes or look-alike letters. Staff inviting, withdrawing and disabling.
- Four locales and time zones, a half-typed deadline, Hebrew and Arabic text, repeated and huge option ids, the longest options on a phone, and a two-page printout from dark mode.
- A second server on the same data, and a data folder that's missing, linked or cut short. The linked one worked, and the rest were refused with a reason.

I didn't try `stet release`, a restore from a backup, or another browser.

### Bugs
1. **An option's figures are shown out of order if its clause's title ends in Hebrew or Arabic.**
   - Input: Mia lists `Fee to אלביט` with the option `5 000 000 ILS`, and `Delivery to أرامكو` with `10-20 days` and `2027-03-01`. She puts those options in conflicts, and Ann marks the fee and the date "Never".
   - Right answer: each option reads as it does in the list of clauses. The lawyers rely on these figures when they seal, and NOTES.md refuses direction marks, so Mia can't correct the order herself.
   - What it did: "Options that can't go together" shows them, from left to right, as "000 000 5", "20-10" and "01-03-2027". Ann's sealed red lines show the fee and the date in the same way, and a seal's confirmation reverses the fee too. The saved text is right.

### For the owner to decide
- **A stray space counts as rewording.** Between rounds, Mia added a space after the title "Liability". Ann's points for that clause went to 0, and her red line was dropped. Ann is warned, but is told that "Liability: Uncapped" was "reworded or removed" while she can see those same words in the form. Mia isn't told. Should spacing be ignored here, as it is for repeated options?
- **The mediator can leave unsaved clauses with no question,** though a lawyer is asked about unsaved points. After a link, a reload or a closed tab, the new clauses are gone from the editor. A notice quotes what she typed, and she has to enter it again.
- **Nobody at the table is told that a lawyer has been disabled.** Bo sealed and was then disabled. His sheet still led to a proposal, which Ann accepted, and Mia's page showed Bolt as "Deciding". He can't answer or be replaced.
- **The mediator's note is left off the printed terms.** With the note "All amounts exclude VAT.", the printout of "Agreed terms" had no sign of it. Is a note ever part of the deal?
- **The other party can be renamed after a lawyer has accepted.** Ann agreed to act opposite Bolt. Mia then changed Bolt's open invitation to name another party, and Ann stayed seated without being asked again. Even "Acme", the name of Ann's own client, was allowed.
