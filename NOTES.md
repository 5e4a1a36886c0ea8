# Notes

## Open questions
There are none.

## Rules that must always hold

### Who may see and do what
- A visitor can sign in, ask to join, and read how the count works.
- Someone who has joined sees no poll, and can't vote, until a chair lets them in.
- A member sees every poll that has opened, its tiebreak, how many ballots it has, their own ballot, and the result once it has closed.
- A chair is a member who can also write drafts, open and close polls, and manage people. Nobody else sees a draft or another person's email address.
- A chair's late request never undoes a newer change that a chair made to that person.

### Invitations
- An invitee keeps their place on every roll unless a chair, after a warning, withdraws their invitation.
- An invitation goes however long the relay is down, through restarts too, within two hours of its return. Its link then works for at least three days and expires, and only a chair can renew it.

### Ballots
- Nobody is shown another person's ballot, or whether they voted or withdrew. That goes for chairs too. The turnout and the totals can still hint at it, as README.md says.
- No totals are shown before a poll has closed.
- Nothing that anyone is sent about an undecided poll depends on how another member ranked its options.
- Only you can cast, replace or withdraw your ballot, and only your latest one counts.
- No ballot is cast, replaced or withdrawn once its poll has closed, or its closing time has come.
- Options that you tie count equally. Those that you leave out tie for last.

### Polls
- Once voting opens, the question, the options, the tiebreak and the tiebreak rule never change, and the poll is counted by those. It's never deleted.
- A closing time moves only when a chair chooses another.
- A poll that has closed is never reopened, and its result never changes.
- A poll that closes with fewer than three ballots, or a formal vote that closes short of its quorum, ends undecided, whether a chair or the clock closes it. It has no winner, order, totals or replay. A withdrawn ballot doesn't count toward either.
- Any other result is the count of exactly the ballots that its poll had at closing.

### Formal votes
- The roll is every member and chair who isn't disabled as voting opens, including those who are invited and haven't accepted.
- The roll and the quorum never change once the vote opens. Someone whose invitation is withdrawn, and who is invited afresh, isn't on it.
- Every ballot is from someone on the roll, who was an enabled member when they cast it. Nobody else is urged to vote.
- A member sees the roll's size, and whether they're on it, but not who else is.
- A quorum is 3 ballots or more, or 1% to 100% of the roll. A percentage is rounded up, and never needs fewer than three ballots.
- A formal vote only opens with a closing time, a roll that can meet its quorum, and mail set up. Its closing time only ever moves later.
- It's counted only if it met its quorum, and never before its closing time unless the whole roll has voted. Otherwise a chair can only close it early while it's short of its quorum.

### Mail about formal votes
- Everyone on the roll is mailed separately when the vote opens, when its closing time changes and when it closes. Other polls send no mail.
- No mail goes to someone who isn't an enabled or invited member when it's sent.
- Mail reveals no more about anyone's ballot than the vote's page does.
- A relay that's down never holds up opening, voting or closing, and the mail goes later. Late mail gives the current closing time, and once the vote has closed only the record goes.

### Reminders
- A reminder only goes to someone on the roll who has no ballot in, while the vote is open. That's judged as their mail goes, and the rules for mail above apply.
- Only a chair can send one, only for an open formal vote, and never within 24 hours of that vote's last. Moving the closing time doesn't reset that, and one that's refused doesn't count, as when there's nobody to remind or no mail set up.
- Only chairs are shown the latest reminder's time and figure, which are fixed when it's sent and stay after closing. The figure leaves out anyone who can't be mailed, by the rules for mail above. Neither it nor a refusal depends on who has voted, beyond the turnout.

### The count
- An option that beats every other head to head always wins a poll that's counted.
- Victories are taken from strongest to weakest, and equal ones in the order that the tiebreak gives.
- A victory is skipped only if it would form a loop with those that are already locked in.
- The final order has every option once, and agrees with every victory that's locked in.
- Every explanation is true of its count. If another tiebreak would give a different winner, the words beside the winner name the tiebreak.
- The record, the list and the poll's page agree on whether the tiebreak chose the winner, may have changed who won, or did neither.

## Other rules that a user would notice

### People
- Someone who is invited or let in after an ordinary poll has opened can still vote in it.
- Someone who is disabled keeps their ballots, which still count, and can vote again once they're enabled.
- An invitee's link ends at once if they're disabled, or if their invitation is resent. Another link that they ask for themselves expires with the first. Resending is refused for someone who is disabled or has accepted, and with no mail set up.
- A late request is refused, with the reason, and can then be tried again. A cast or a withdrawal is late if the page hasn't seen that member's latest, and a change to your own name if it's no longer the one that the page showed. A chair's change to a person is late if a chair has changed them since the page showed them, even if that was changed back. That covers enabling, disabling, setting a role, letting in, inviting, resending and withdrawing, so a hash of the address is kept after a withdrawal. Letting in someone who is already in does nothing.

### Drafts and voting
- A draft doesn't open if an option's name is invisible, or two differ only by extra spaces or invisible characters, wherever those stand. Control characters and the blank braille cell count as invisible. Names are still shown as they were typed.
- What a chair types in a poll's editor is kept on their device until they save or cancel, even if they sign out.
- A closing time has to be in the future. One that occurs twice, as the clocks go back, means the first, but saving the day and time as they were shown leaves it where it was.
- A ballot has to rank at least one option. To abstain after voting, withdraw it.
- A chair who isn't on a formal vote's roll can still move its closing time, send a reminder or close it, by the same rules.

### Closing and results
- A chair who closes a poll with too few ballots, even none, is warned that it will end undecided. Closing is refused if they needed that warning and didn't get it. If a third ballot comes in after the warning, an ordinary poll is counted. So is a formal vote if the whole roll has voted by then.
- An undecided poll's page and its line in the list say so, and how many ballots it had. Its voters still see their own ballots, and a chair can copy it to a new draft.
- Of two equal victories over the same loser, the one whose winner is higher in the tiebreak goes first. A poll that an earlier release opened may have the older rule, which takes the higher winner first, and then the lower loser. Each poll's page describes its own.
- A draw counts as a victory by a margin of 0 for the option that's higher in the tiebreak. So it never overrules a real victory, and no two options share a final place.
- A result says that the tiebreak "may have changed who won" if that settled none of the winner's own pairs, but broke a loop that they might depend on.
- If an earlier release counted a poll with one or two ballots, its voters are told that the totals can give their ballot away. If it had none, it shows no winner.

### Mail
- A formal vote's mail may take ten minutes or so to go once the relay is back. Each move of a closing time and each reminder sends its own mail, so several that were held up may arrive together.
- A mail that's tried while its reader is disabled is never sent, so such an invitation has to be resent. Nor is a reminder that's tried while they have a ballot in, even if they then withdraw it.
- A reminder gives the question, the closing time, the ballots needed and a link, in the same words for everyone.
- A reminder's figure is exact if nobody on the roll is now disabled or waiting, if nobody has voted, or if everyone who could have has. Someone who never accepted their invitation can't have voted, and raises no doubt. A reminder whose figure is a range counts even if it may reach nobody, since a refusal would show who had voted.
