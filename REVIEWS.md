# Reviews

## 8 January 2027, at 315ba4b
I found one small bug. I found no wrong proposal, no lost points and no leak beyond those that README.md names.

### What I tried
All of it was on the built server, with the page in Chromium.
- 300 random rounds with conflicts, red lines and many ties. Each result matched a separate brute-force search.
- A stranger, an admin, a repeated request, someone else's repeat key, both seals racing a call-off, and killing the server.
- Whether a saved draft shows in the others' replies, headers or live updates. It doesn't.
- Two windows on one sheet or one draft, a slow save, a 40-second outage, a call-off during a confirmation, keeping points after the next round has opened, printing, and Back after signing out.
- Odd numbers and text, deadlines in the year 9999 and in a skipped hour, the largest round, and sorting 60 matters by last activity as they change.

### Bugs
1. **A paste can join two numbers, with no warning.**
   - Input: Mia pastes `As in Schedule 2`, a vertical tab (U+000B) and `30 days after delivery` into an option, and saves. Some editors copy a soft line break as that character.
   - Right answer: a line break or a space between the two, or a refusal. NOTES.md has the page drop hidden characters, but this one separates words, and the server itself counts it as a line break ("has to be on one line").
   - What it did: the field, the saved clause and the lawyers' form all read "As in Schedule 230 days after delivery". A page break (U+000C) and U+0085 join words too.

### For the owner to decide
- **One round can reveal the other side's favorite package.** Bo sealed all zeros with a minimum of 0, and was proposed Ann's best package, which he's free to decline. The seal's confirmation warns of this. Should a sheet with no preferences be refused?
- **A mediator can sit as a lawyer under a second address.** mia@example.com invited mia+bolt@example.com, accepted, and ran that same probe on Ann. Ann's only protection is to check the addresses.
- **Points and minimums are readable in the data folder,** as plain JSON, and so to whoever holds a copy of it.
- **The three people can see three different times of last activity.** They did after Mia redrafted and Bo kept his points. These are the two open questions in NOTES.md.
- **An option's line breaks are shown as spaces, but "Copy" keeps them.** With the option `£5,000 a month`, a new line and `Liability: Uncapped`, the proposal shows one line under "Fees". In the copied terms, the second line looks like a clause of its own.
- **"Unseal and revise" works after the deadline, with one click and no question.** The lawyer then can't seal again unless the mediator extends it.
- **A long web address in an option runs out of "The worst you'd accept",** and makes the page scroll sideways, even at 1,280 pixels.

README.md also says that nothing covers how long a reply takes. In 120 failed rounds of the largest size, the second seal took about 5.5 ms whether red lines or a minimum were in the way.
