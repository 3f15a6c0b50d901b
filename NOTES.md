# Notes

## Open questions
- **Does a proposal bind the sides?** The brief says only that the app proposes it. So each lawyer accepts or declines it, and after a decline the mediator may open another round.
- **What if packages tie for the greatest product?** The greater sum of gains wins. Without that, a side that lands exactly on its minimum makes every product 0, and a wasteful package could win. If they still tie, the one whose options the mediator listed first wins.
- **Should the number of rounds be limited?** It isn't. A round's result is itself a clue, and clues add up over many rounds. But no round has a result unless both lawyers seal afresh.
- **Can a side change its lawyer?** Not once that lawyer has accepted, since a mediator could then take the seat under another address and probe the other side. The mediator opens a new matter.
- **Who may mediate?** Anyone who has an account.

## Rules that must always hold
Who may see and do what:
- A **mediator** opens a matter, invites a lawyer for each side, lists the clauses, opens and calls off rounds, and closes the matter. They see who has sealed, each round's result and the answers to it.
- An **invited lawyer** sees the matter's title, its parties and its mediator, and accepts or declines.
- A **lawyer** who has accepted sees the matter and its rounds, scores and seals for their own side, and answers for it.
- **Anyone else** can't tell that the matter exists. That includes staff and admins, who only manage accounts.

Secrecy:
- Nobody but me sees my points or my minimum, during a round or after it.
- A failed round says "no deal", and nothing about how close we came or whose minimum was in the way.
- The mediator and the two lawyers are three different accounts, and nobody takes over my seat.

Proposals:
- A round has one to five clauses, and they don't change once it has opened.
- Only I can score, seal or answer for my side, and what I've sealed doesn't change while it's sealed.
- A round has a result only once both sides have sealed, and that result never changes.
- A proposal picks one option for each clause, and meets both minimums.
- No other package that meets both minimums has a greater product of the gains above them.
- No other package is better for one side and as good for the other.
- We're told "no deal" only if no package meets both minimums.
- A matter is settled only when both lawyers have accepted the same proposal.
