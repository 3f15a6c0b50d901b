# Notes

## Open questions
There are none.

## Rules that must always hold
Who may see and do what:
- A **mediator** opens a matter, invites a lawyer for each side, lists the clauses, opens and calls off rounds, and closes the matter. They see who has sealed, each round's result and the answers to it.
- An **invited lawyer** sees the matter's title, its parties and its mediator, and accepts or declines. While the mediator is disabled, the invitation is unlisted, and an answer is refused as for a matter that doesn't exist.
- A **lawyer** who has accepted sees the matter and its rounds, scores and seals for their own side, and answers for it, even if the mediator is disabled.
- **Anyone else** can't tell that the matter exists. That includes staff and admins, who only manage accounts.

Secrecy:
- Nobody but me sees my points or my minimum, during a round or after it, or can tell that I've saved or kept any.
- A failed round says "no deal", and nothing about how close we came or whose minimum was in the way.
- The mediator and the two lawyers are three different accounts, and a seated lawyer is never replaced.

Proposals:
- A round has one to five clauses, and neither they nor its note change once it has opened.
- Only I can score, seal or answer for my side, and what I've sealed doesn't change while it's sealed.
- What I seal is exactly what I sent, and a window that shows an older draft can't seal, save or keep.
- No seal goes on once the deadline has passed, by any route.
- A round has a result as soon as both sides have sealed, and never before. That result never changes.
- A proposal picks one option for each clause, and meets both minimums.
- No other package that meets both minimums has a greater product of the gains above them.
- No other package is better for one side and as good for the other.
- We're told "no deal" only if no package meets both minimums.
- A call-off never undoes a proposal or an acceptance that the mediator hadn't been shown.
- A seal doesn't bind, since a lawyer needs the client's word on the actual package. A matter is settled only when both lawyers have accepted the same proposal.

## Other rules
- Anyone may join and mediate. Only an ASCII address can be invited.
- A clause has two to five options. Neither a clause's title nor an option within a clause may be repeated.
- Text with a hidden character, such as a direction mark or a control code, is refused. The page drops those from what's pasted into a clause's title, an option, a note or the background. Joiners and soft hyphens are fine. Names and titles are on one line.
- An option gets a whole number of points from 0 to 100, and a total that equals the minimum meets it.
- If packages tie for the greatest product, the greater sum of gains wins, and then the one whose options the mediator listed first.
- A minimum that none of your own packages can reach may be saved in a draft, but not sealed.
- The first round opens only once both lawyers have accepted. The matter's title and background are fixed from then on.
- A matter has at most 20 rounds, and one runs at a time. The mediator can call it off, even with a proposal, until it has failed or both sides have accepted. If one side has accepted, the confirmation names that party.
- Once round 20 has failed, everyone at the table is told that the limit is reached, and the mediator is offered only closing.
- The lawyers don't see clauses that the mediator is still drafting.
- A seal's confirmation shows the other lawyer's and the mediator's addresses, to be checked. It warns that a proposal can reveal which options you prefer, and that the other side may still decline it.
- A lawyer may unseal until the other side has sealed. An answer to a proposal can't be taken back, and the others see it at once.
- A round may have a deadline, which the mediator can move or remove, even once it has passed. After 10 changes in one round, it can only be removed.
- A new round starts from the points and the minimum that you last saved. An option that's new or reworded, or whose clause was renamed, starts at 0 and is marked until you save.
- If a round is called off while you have unsaved points, they stay in its tab until you choose "Keep for the next round" or "Discard". Kept points and their minimum count as last saved, even if the next round has opened. Keeping is refused for a sealed sheet, or once you've saved in a later round. It isn't offered if the matter has ended or run out of rounds.
- Points are saved only when their lawyer asks, and those that haven't been saved aren't stored on the device. A printout of a result leaves out your points.
- The mediator can close a matter whenever no round is under way, unless it's settled. That can't be undone, and nothing is ever deleted.
- Mail says only that there's news. It never has a clause, a result or points, and an invitation doesn't name the matter.
- A mediator can open 20 matters a day, and send 10 invitations for each seat.
