# Reviews

## 2027-01-08, at 748c058
This found three small bugs, and no wrong count, lost ballot or reply that gives away a ballot.

**Tried on the built server, with a real relay:** a stranger's and a member's calls; ten reminders at once from two chairs; two chairs demoting each other; a kill that lasts past the closing time; a restart after the first chair was demoted; an invitee who tries to join by herself; odd questions and addresses; far-off closing times; missing mail settings; and a relay that defers or refuses mail, or has a sending limit.

**Tried on the page:** a lost reply to a reminder; an outage of 25 hours; two people on one device; unsaved typing in several drafts, and over another chair's edit; a change of the clocks; and 30 options with the longest names, on a phone too.

### Bugs, worst first
1. **A poll opens with two options that look exactly alike.**
   - Input: in New poll, name one option `Ann`, and another `Ann` followed by U+200C, a zero-width non-joiner, as pasted text may have. Save it, and open voting.
   - Right answer: it's refused. NOTES.md says that a draft doesn't open if two names differ only by stray invisible marks, and it is refused with U+200B or U+00AD.
   - What happened: it opened. In Chromium the ballot and the tiebreak each show "Ann" twice, so members can't tell which they're ranking, and the poll can't be edited. It also opens with U+200D, U+FE0F, U+034F or U+E0061 there.
2. **A reminder is refused after the time at which the page says that it can go.**
   - Input: send a reminder on Mar 1 at 10:00:50. Press the button again on Mar 2 at 10:00:05.
   - Right answer: the page names a time from which a reminder is accepted. The ticket has it say when the next can go.
   - What happened: the page said both "The next can go on or after Mar 2, 2027, 10:00 AM." and "This vote has had a reminder in the last 24 hours, so that one wasn't sent." The time that's shown is up to a minute early for nearly every reminder.
3. **Saving a closing time unchanged can bring it forward by an hour.**
   - Input: an ordinary poll closes at 2027-11-07 06:30 UTC, as a chair in London might set it. That's the second 1:30 AM of that night in New York. A chair there presses Set closing time, changes nothing, and presses Save.
   - Right answer: it still closes at 06:30 UTC, since nobody chose another time.
   - What happened: it was moved to 05:30 UTC with no warning, and that chair's page still said 1:30 AM.

### For the owner to decide
README.md or NOTES.md allows each of these, but they could hurt someone.
- **A chair with a second address can read a lone ballot.** Ann cast the only ballot in an ordinary poll. The chair invited chair+2@example.com, cast a ballot with every option tied from each account, and closed the poll. Every member was then shown Ann's exact ranking, in a poll that seemed to have three voters.
- **A full mailbox loses a formal vote's mail for good, and no chair is told.** With the relay answering "552 5.2.2 Mailbox full" for Bo, his notice and his reminder were each given up after one try. The page's figure, which chairs report to the meeting, was 5 people when 4 were mailed. It also counts an invitee whose address the app itself won't mail, such as k@-example.com.
- **One disabled account makes the reminder's figure a range,** where the ticket asks for the real number. With Dee disabled and everyone else's ballot in, it was "0 to 1 people". No mail went, and it still counted as that day's reminder. This is the first open question in NOTES.md.

## 2027-01-08, a second look, at ed04c49
This looked where the review above didn't: accounts, the ballot, the result's page, size and the saved data. It found one small bug, and no wrong count or lost ballot. The code hasn't changed since that review, so its three bugs are still open.

**Tried on the built server, with a real relay:** inviting someone who has an account; old links after a change of password, role or standing; a new ADMIN_EMAIL; one member's request replayed by another; a cast from another origin's page; a second server on the same data; a journal that's cut short or damaged; and 400 closed polls. A formal vote with a roll of 1,201 and 30 options had casts racing its closing time, and a kill while its records went. Its order matched a separate count of its 1,123 ballots, and everyone got one record.

**Tried on the page:** an invitee's way from link to ballot, at a phone's size over plain HTTP; an expired code to join; dragging, or typing a closing time, while others vote; an impossible date; double clicks; a cast that's offline until after closing; signing out with two tabs open; reordering a draft, and editing one as it opens; Hebrew and Arabic names; results in which everything ties; and 400 random steps from each of five screens.

**Not tried:** backups and `stet deploy docker`, whose tools weren't installed.

### Bugs
1. **A long outage of the relay loses an invitation, and leaves someone on a roll with no way in.**
   - Input, in a scene: the relay goes down. The chair invites Hal, and opens a formal vote that closes in two weeks. The relay comes back 80 hours later.
   - Right answer: Hal gets his invitation and his notice. NOTES.md says that mail is tried for as long as the relay is down, and may take ten minutes or so once it's back. It makes no exception for invitations.
   - What happened: he got the notice, which says that he's on the roll, but a day later he still had no invitation. He has no password, so he can't vote unless a chair thinks to invite him again. After an outage of 3 hours it did come, but more than 15 minutes after the relay was back.

### For the owner to decide
- **The record for the minutes doesn't say when the tiebreak chose the winner.** Ann and Bo drew 3–3 for treasurer, and the lot favored Bo. The record said only "Final order: 1. Bo 2. Ann", and the list of polls gave Bo the trophy, just as for a clear win. Only the vote's own page says that they drew. NOTES.md has "the words beside the winner name the tiebreak", and doesn't say whether that covers the record.
- **Replacing an expired invitation can cost someone their vote.** Eve was invited eight days before a formal vote opened, so she was on its roll, and her link had expired. "Get a new link" sent nothing, and told her to ask to be invited again. Her menu on the People screen has no way to resend, but has "Withdraw invitation", which acts with no warning. Withdrawn and invited afresh, she was shut out of that vote for good, and still counted in its roll of 6. Typing her address into the form again would have kept her place, but the page doesn't say so. Disabling and enabling an invitee ends their link too.
- **Whoever can see the outgoing mail can tell who has voted.** With ballots in from Ann and Cy, the relay got a reminder for just Bo, Dee and the chair, each saying "you have no ballot in". So a chair could read that off the relay's log, or off a Sent folder if the club uses their mail account. Reminders can't avoid this, but README.md warns only of the data folder and the server's log.
