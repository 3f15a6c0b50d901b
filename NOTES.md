# Notes

## Rules that must always hold
Who may see and do what:
- A **mediator** opens a matter, invites a lawyer for each side, lists the clauses and their conflicts, opens and calls off rounds, and closes the matter. They see who has sealed, each round's result and the answers to it.
- An **invited lawyer** sees the matter's title, its parties and its mediator, and accepts or declines. While the mediator is disabled, the invitation is unlisted, and an answer is refused as for a matter that doesn't exist.
- A **lawyer** who has accepted sees the matter and its rounds, scores and seals for their own side, and answers for it, even if the mediator is disabled.
- **Anyone else** can't tell that the matter exists. That includes staff and admins, who only manage accounts.

Secrecy:
- Nobody but me sees my points, my minimum or my red lines, during a round or after it. Nor can they tell that I've saved or kept any, or that I have red lines, beyond what the result itself implies.
- The lawyers can't see the clauses or conflicts that the mediator is preparing, or tell that there are any.
- A failed round says "no deal", in the same words whatever the cause, and nothing about how close we came or whose minimum or red line was in the way.
- The mediator and the two lawyers are three different accounts, and a seated lawyer is never replaced.

Proposals:
- A round has one to five clauses and at least one possible package, which is one that doesn't have both options of any conflict. Its clauses, conflicts and note don't change once it has opened.
- Only I can score, seal or answer for my side, and what I've sealed doesn't change while it's sealed.
- What I seal is exactly what I sent, and a window that shows an older draft can't seal, save or keep.
- No seal goes on once the deadline has passed, by any route.
- A round has a result as soon as both sides have sealed, and never before. That result never changes.
- A proposal is a possible package that meets both minimums, and has no option that either lawyer sealed as "Never".
- Of the possible packages that cross neither side's red lines, none that meets both minimums has a greater product of the gains above them, and none is better for one side and as good for the other.
- We're told "no deal" only if no possible package meets both minimums and respects both sides' red lines.
- A call-off never undoes a proposal or an acceptance that the mediator hadn't been shown.
- A seal doesn't bind, since a lawyer needs the client's word on the actual package. A matter is settled only when both lawyers have accepted the same proposal.

Words:
- A paste never joins two words or figures that a break or a hyphen kept apart. The one exception is a newline at the very end of a paste into a title.
- The copied terms have one line for each clause, in the words that the proposal shows.
- My points and red lines follow an option whose words haven't changed, and never land on different words.

Last activity:
- The time that I'm shown for a matter is never earlier than my own last work on it, apart from work that was done before such times were kept. It never goes backward, even if the server's clock does, and only work on that matter moves it.

## Other rules
Matters:
- A mediator can open 20 matters a day, and send 10 invitations for each seat.
- The mediator can close a matter before its first round or after any that failed. Nothing is ever deleted.
- Mail says only that there's news. It never has a clause, a result or points, and an invitation doesn't name the matter.
- The list of matters gives each one's last activity as a date and a time, and follows it without a reload.
- Last activity moves for everyone at the table when someone opens or closes the matter, edits its title or background, sends or answers an invitation, opens or calls off a round, changes a deadline, seals, unseals or answers a proposal, unless that changes nothing. Saving changed clauses or conflicts moves it only for the mediator. Saving or keeping points moves it only for that lawyer, even if the points are the same. Nothing else moves it. A matter from before it was kept starts from the latest of its opening, its rounds' openings, their seals and the answers to their proposals.

Clauses and conflicts:
- A clause has two to five options. Neither a clause's title nor an option within a clause may be repeated.
- The mediator may list up to 20 conflicts. Each is two options from different clauses, and can't be repeated in either order. It follows its options through rewording and reordering, and goes when either is removed. Everyone at the table sees a round's conflicts in words, and they stay listed for the next.
- Conflicts that leave no possible package may be saved. The mediator's move is then "Revise the conflicts" in place of "Open a round".

Words:
- Text with a hidden character, such as a direction mark or a control code, is refused. Joiners and soft hyphens are fine. Names and titles are on one line.
- The page cleans what's pasted into a clause's title, an option, a note or the background. U+000B, U+000C and U+0085 become a line break, or a space in a title. U+001E becomes "-", and U+001F is dropped. Any other control code that would be refused becomes a space, and the other hidden characters are dropped.
- An option reads from left to right just as it does in the list of clauses, whatever title or option is beside it. Any hidden marks that this takes are never saved or copied.
- "Copy" gives each clause as "Title: option". Each run of spacing in either, including line breaks and no-break spaces, becomes one plain space, and spacing at their ends is left out.

Scoring:
- An option gets a whole number of points from 0 to 100, and a total that equals the minimum meets it.
- A lawyer may mark any options "Never". Those are their red lines, which keep their points, and are saved, sealed and kept with them. The seal's confirmation and the lawyer's own sealed sheet list them, or say that there are none.
- In "You'd accept 3 of 9 packages", 9 counts the possible ones. The 3, the best total, the worst acceptable package and the chart also leave out those that cross your own red lines. If nothing is left, the form says so.
- A sheet that would accept no package may be saved or kept. The refusal to seal it says that its red lines leave nothing, or else gives its best total.
- A seal's confirmation shows the other lawyer's and the mediator's addresses, to be checked. It warns that a proposal can reveal which options you prefer, and that the other side may still decline it.
- Points and red lines are saved only when their lawyer asks, and are never stored on the device. Leaving a form that has unsaved ones takes a confirmation.
- No printout has red lines, the form's figures that follow from them, or a confirmation's detail. One of a result also leaves out your points, and the mediator's note, which isn't part of the terms.

Rounds:
- If packages tie in both the product and the sum of gains, the one whose options the mediator listed first wins.
- The others see an answer to a proposal at once.
- A round may have a deadline, which the mediator can move or remove, even once it has passed. After 10 changes in one round, it can only be removed.
- The mediator can call a round off, even with a proposal, until it has failed or both sides have accepted. If one side has accepted, the confirmation names that party.
- Once round 20 has failed, everyone at the table is told that the limit is reached, and the mediator is offered only closing.
- The selected round's tab is kept in view, and on a phone, toasts stay clear of the bottom navigation.

From one round to the next:
- A new round starts from the points, the red lines and the minimum that you last saved. Titles and options are the same words if they differ only in invisible characters such as a soft hyphen, in spacing at either end, or in the kind or amount of spacing between words. Any other change is rewording, including one of case, or a space that splits or joins words.
- Until you save, the form marks each option that's new or reworded, or whose clause was renamed, and both it and the seal's confirmation name each red line that was lost, in its old words. If a clause, an option or a conflict has come, gone or been reworded since the round that your sheet is from, the form also asks you to check your minimum, and gives your best total in that round. Reordering doesn't count.
- If a round is called off while you have unsaved points, they stay in its tab until you choose "Keep for the next round" or "Discard". Kept points and their minimum count as last saved, even if the next round has opened. Keeping isn't offered if the matter has ended or run out of rounds.
