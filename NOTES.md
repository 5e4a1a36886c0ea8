# Notes

## Open questions
There are none.

## Rules that must always hold

### Who may see and do what
- A visitor can sign in, ask to join, and read how the count works.
- Someone who has joined sees no poll, and can't vote, until a chair lets them in.
- A member sees every poll that has opened, its tiebreak, how many ballots it has, their own ballot, and the result once it has closed.
- A chair is a member who can also write drafts, open and close polls, and manage people. Nobody else sees a draft or another person's email address.
- A chair's late request never undoes a newer change that a chair made to that person.

### Invitations
- An invitee keeps their place on every roll unless a chair, after a warning, withdraws their invitation.
- An invitation goes however long the relay is down, through restarts too, within two hours of its return. Its link then works for at least three days.
- One that was delivered expires, and only a chair can renew it.

### Ballots
- Nobody is shown another person's ballot, or whether they voted or withdrew. That goes for chairs too. The turnout and the totals can still hint at it, as README.md says.
- No totals are shown before a poll has closed.
- Nothing that anyone is sent about an undecided poll depends on how another member ranked its options.
- Only you can cast, replace or withdraw your ballot, and only your latest one counts.
- No ballot is cast, replaced or withdrawn once its poll has closed, or its closing time has come.
- Options that you tie count equally. Those that you leave out tie for last.

### Polls
- Once voting opens, the question, the options and the tiebreak never change, and the poll is never deleted.
- A poll is counted by the tiebreak and the tiebreak rule that it opened with.
- A closing time moves only when a chair chooses another.
- A poll that has closed is never reopened, and its result never changes.
- A poll that closes with fewer than three ballots, or a formal vote that closes short of its quorum, ends undecided, whether a chair or the clock closes it. It has no winner, order, totals or replay. A withdrawn ballot doesn't count toward either.
- Any other result is the count of exactly the ballots that its poll had at closing.

### Formal votes
- The roll is every member and chair who isn't disabled as voting opens, including those who are invited and haven't accepted.
- The roll and the quorum never change once the vote opens. Someone whose invitation is withdrawn, and who is invited afresh, isn't on it.
- Every ballot is from someone on the roll, who was an enabled member when they cast it. Nobody else is urged to vote.
- A member sees the roll's size, and whether they're on it, but not who else is.
- A quorum is 3 ballots or more, or 1% to 100% of the roll. A percentage is rounded up, and never needs fewer than three ballots.
- A formal vote only opens with a closing time, a roll that can meet its quorum, and mail set up.
- Its closing time only ever moves later.
- It's counted only if it met its quorum, and never before its closing time unless the whole roll has voted. Otherwise a chair can only close it early while it's short of its quorum.

### Mail about formal votes
- Everyone on the roll is mailed separately when the vote opens, when its closing time changes and when it closes. Other polls send no mail.
- No mail goes to someone who isn't an enabled or invited member when it's sent.
- Mail reveals no more about anyone's ballot than the vote's page does.
- A relay that's down never holds up opening, voting or closing, and the mail goes later. Late mail gives the current closing time, and once the vote has closed only the record goes.

### Reminders
- A reminder only goes to someone on the roll who has no ballot in, while the vote is open. That's judged as their mail goes, and the rules for mail above apply.
- Only a chair can send one, only for an open formal vote, and never within 24 hours of that vote's last. Moving the closing time doesn't reset that.
- One that's refused doesn't count, as when there's nobody to remind or no mail set up.
- Only chairs are shown when the latest was sent, and to how many people. That's fixed when it's sent, and stays after closing.
- The figure leaves out anyone who can't be mailed. Neither it nor a refusal depends on who has voted, beyond the turnout.

### The count
- An option that beats every other head to head always wins a poll that's counted.
- Victories are taken from strongest to weakest, and equal ones in the order that the tiebreak gives.
- A victory is skipped only if it would form a loop with those that are already locked in.
- The final order has every option once, and agrees with every victory that's locked in.
- Every explanation is true of its count. If another tiebreak would give a different winner, the words beside the winner name the tiebreak.
- The record, the list and the poll's page agree on whether the tiebreak chose the winner, may have changed who won, or did neither.

## Other rules that a user would notice
- A member is anyone whom a chair has invited or let in, even after a poll has opened. Chairs are trusted to decide that, and to give each person one account.
- A ballot still counts if its voter is later disabled.
- The server's log may name who voted, since whoever reads it can read the data too.
- A poll has 2 to 30 options, with different names. A question takes up to 140 characters, its details 2,000, an option's name 60 and its note 140.
- A draft doesn't open if an option's name is invisible, or two differ only by extra spaces or invisible characters, wherever those stand. Control characters and the blank braille cell count as invisible. Letters that look alike in different alphabets aren't compared.
- What a chair types in a poll's editor is kept on their device until they save or cancel, even if they sign out.
- A victory's strength is its margin, so 6–1 is stronger than 8–5.
- The tiebreak is an order of the options. The chair chooses whether it's drawn by lot as voting opens, or is the order in which they're listed.
- Of two equal victories, draws included, the one whose loser is lower in the tiebreak goes first. If they have the same loser, the one whose winner is higher does.
- A poll that opened before that rule keeps the older one: the victory whose winner is higher goes first, and then the one over the lower loser. Each poll's page describes its own rule.
- A draw counts as a victory by a margin of 0 for the option that's higher in the tiebreak. So it never overrules a real victory, and no two options share a final place.
- If the tiebreak settled none of the winner's own pairs, but broke a loop that they might depend on, the result says that it "may have changed who won". The app doesn't try every tiebreak to find out.
- Old results are never recounted, but the list notes the tiebreak's part in them too.
- A ballot has to rank at least one option. To abstain after voting, withdraw it.
- A cast or a withdrawal from a page that hasn't seen the member's latest one is refused once, so that a late request can't undo a newer one.
- Enabling, disabling or setting the role of someone is refused if a chair has changed them since the page showed them, even if that was changed back. The chair is told why, and can try again. Letting in, inviting, and resending or withdrawing an invitation count as changes, and are refused in the same way. Letting in someone who is already in does nothing.
- Resending an invitation ends the old link at once. It's refused for someone who is disabled or has accepted, and with no mail set up.
- Disabling an invitee ends their link, so once they're enabled again it has to be resent. So does an invitation that was held up, if it was tried while they were disabled.
- An invitation's link works for a week, or at least six days if an outage held it up, so its mail promises six. Another link that the invitee asks for expires with the first.
- An invitation that an earlier release left waiting still goes. One that it had given up on has to be resent.
- Codes to join, reset links and links that an invitee asks for may lapse in an outage, and then have to be asked for again.
- A hash of an address is kept after its invitation is withdrawn, so that a late invitation can be refused.
- A late change to your own name is refused only if the name is no longer the one that the page showed.
- A closing time has to be in the future. An ordinary poll's is optional, and a chair can move it, remove it or close early, but only while the poll is open.
- A chair who closes a poll with too few ballots, even none, is warned that it will end undecided. Closing is refused if they needed that warning and didn't get it. If a third ballot comes in after the warning, an ordinary poll is counted. So is a formal vote if the whole roll has voted by then.
- An undecided poll's page and its line in the list say so, and how many ballots it had. Its voters still see their own ballots, and a chair can copy it to a new draft.
- A result that an earlier release published with fewer than three ballots stays as it was, and shows no winner if it had none. Its voters are told that the totals can give their ballot away.
- A chair who isn't on a formal vote's roll can still move its closing time or close it, by the same rules.
- Someone on the roll who is disabled and enabled again can vote. A mail that was tried while they were disabled is never sent.
- Times in mail are in UTC.
- Each move of a closing time sends its own mail, so several that were held up all give the same, current time.
- A formal vote's mail is tried for as long as the relay is down, and may take ten minutes or so to go once it's back.
- Any mail that the relay refuses for good is logged and not tried again, and the chair isn't told.
- `SMTP=log` counts as having mail set up.
- A reminder gives the question, the closing time, the ballots needed and a link, in the same words for everyone.
- A reminder's figure is a range if it's open to doubt how many of the ballots are from people who are now disabled or waiting. So it's exact if there are none of those on the roll, if nobody has voted, or if everyone who could have has. Someone who never accepted their invitation can't have voted, and raises no doubt.
- A reminder whose figure is a range counts even if it may reach nobody, since a refusal would show who had voted.
- A chair may learn from a reminder's figure that someone who has left the club is on a roll.
- A reminder's figure includes an address that the relay then refuses.
- Someone who has a ballot in when their reminder is tried is never sent that one, even if they withdraw while the others' are held up.
- Each reminder sends its own mail, so after an outage of over a day, two may arrive together.
- A chair who isn't on the roll can send a reminder too.
