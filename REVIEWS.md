# Reviews

## 2027-01-08, at 748c058
This found three small bugs, and no wrong count, lost ballot or reply that gives away a ballot.

**Tried on the built server, with a real relay:** a stranger's and a member's calls; ten reminders at once from two chairs; two chairs demoting each other; a kill that lasts past the closing time; a restart after the first chair was demoted; an invitee who tries to join by herself; odd questions and addresses; far-off closing times; missing mail settings; and a relay that defers or refuses mail, or has a sending limit.

**Tried on the page:** a lost reply to a reminder; an outage of 25 hours; two people on one device; unsaved typing in several drafts, and over another chair's edit; a change of the clocks; and 30 options with the longest names, on a phone too.

### Bugs, worst first
1. **A poll opens with two options that look exactly alike.**
   - Input: in New poll, name one option `Ann`, and another `Ann` followed by U+200C, a zero-width non-joiner, as pasted text may have. Save it, and open voting.
   - Right answer: it's refused. NOTES.md says that a draft doesn't open if two names differ only by stray invisible marks, and it is refused with U+200B or U+00AD.
   - What happened: it opened. In Chromium the ballot and the tiebreak each show "Ann" twice, so members can't tell which they're ranking, and the poll can't be edited. It also opens with U+200D, U+FE0F, U+034F or U+E0061 there.
2. **A reminder is refused after the time at which the page says that it can go.**
   - Input: send a reminder on Mar 1 at 10:00:50. Press the button again on Mar 2 at 10:00:05.
   - Right answer: the page names a time from which a reminder is accepted. The ticket has it say when the next can go.
   - What happened: the page said both "The next can go on or after Mar 2, 2027, 10:00 AM." and "This vote has had a reminder in the last 24 hours, so that one wasn't sent." The time that's shown is up to a minute early for nearly every reminder.
3. **Saving a closing time unchanged can bring it forward by an hour.**
   - Input: an ordinary poll closes at 2027-11-07 06:30 UTC, as a chair in London might set it. That's the second 1:30 AM of that night in New York. A chair there presses Set closing time, changes nothing, and presses Save.
   - Right answer: it still closes at 06:30 UTC, since nobody chose another time.
   - What happened: it was moved to 05:30 UTC with no warning, and that chair's page still said 1:30 AM.

### For the owner to decide
README.md or NOTES.md allows each of these, but they could hurt someone.
- **A chair with a second address can read a lone ballot.** Ann cast the only ballot in an ordinary poll. The chair invited chair+2@example.com, cast a ballot with every option tied from each account, and closed the poll. Every member was then shown Ann's exact ranking, in a poll that seemed to have three voters.
- **A full mailbox loses a formal vote's mail for good, and no chair is told.** With the relay answering "552 5.2.2 Mailbox full" for Bo, his notice and his reminder were each given up after one try. The page's figure, which chairs report to the meeting, was 5 people when 4 were mailed. It also counts an invitee whose address the app itself won't mail, such as k@-example.com.
- **One disabled account makes the reminder's figure a range,** where the ticket asks for the real number. With Dee disabled and everyone else's ballot in, it was "0 to 1 people". No mail went, and it still counted as that day's reminder. This is the first open question in NOTES.md.
