import smtp
import ../share/paper { Question, paper_of }
import ./helpers/club { friday_noon }
import ./helpers/polling { formal }

const link: Href = "https://app.example/polls/1"

fn bulletin_of(news: News, asking: Paper = formal()) -> Bulletin {
  Bulletin { paper: asking, roll_size: 6, ballots_needed: 4, news }
}

fn on_time() -> Minutes {
  Minutes {
    opened_at: friday_noon - 99h,
    closed_at: friday_noon,
    is_early: false,
    ballot_count: 5,
    order: [2, 0, 1],
    tiebreak: [1, 2, 0],
    tiebreak_effect: none,
  }
}

test "a notice has the question, the options, the closing time and the ballots needed" {
  notice = bulletin_of(:opened(friday_noon))
  expect notice.subject() == "Notice of a formal vote: Which?"
  expect notice.body(link) == """
    Question: Which?

    A formal vote has opened, and you're on its roll.

    Options:
    - A
    - B
    - C

    Closes: Friday, March 5, 2027, 12:00 UTC
    On the roll: 6
    Ballots needed: 4

    The vote's page:
    https://app.example/polls/1

    """
}

test "a reminder has the question, the closing time and the ballots needed" {
  reminder = bulletin_of(:still_open(friday_noon))
  expect reminder.subject() == "Reminder to vote: Which?"
  expect reminder.body(link) == """
    Question: Which?

    This formal vote is still open, and you have no ballot in.

    Closes: Friday, March 5, 2027, 12:00 UTC
    Ballots needed: 4

    The vote's page:
    https://app.example/polls/1

    """
}

test "a record has all that the minutes need" {
  record = bulletin_of(:closed(on_time()))
  expect record.subject() == "Record of a formal vote: Which?"
  expect record.body(link) == """
    Question: Which?

    This formal vote has closed.

    Opened: Monday, March 1, 2027, 09:00 UTC
    Closed: Friday, March 5, 2027, 12:00 UTC (at its closing time)
    On the roll: 6
    Ballots needed: 4
    Ballots cast: 5

    Final order:
    1. C
    2. A
    3. B

    The vote's page:
    https://app.example/polls/1

    """
}

test "a record that names the tiebreak gives its order, and says that it was drawn by lot" {
  minutes = Minutes { ..on_time(), tiebreak_effect: :may_have_chosen }
  asking = paper_of("Which?", ["A", "B\n- Me", "C"])
  expect bulletin_of(:closed(minutes), asking).body(link).contains("""
    3. B - Me

    The tiebreak may have changed who won.

    The tiebreak was drawn by lot before voting opened. From highest to lowest:
    - B - Me
    - C
    - A

    The vote's page:
    """)
}

test "an option's name can't add a line to the record" {
  asking = paper_of("Which?", ["A\r\n1. Me", "B\u{2028}1. Me", "C"])
  expect bulletin_of(:closed(on_time()), asking)
    .body(link)
    .contains("\n1. C\n2. A 1. Me\n3. B 1. Me\n")
}

fn check_can_be_mailed(question: Str) {
  notice = bulletin_of(:opened(friday_noon), paper_of(question, ["A", "B"]))
  ann = smtp.Mailbox {
    name: "",
    address: smtp.Address.parse("ann@example.com") else panic("it's valid"),
  }

  smtp.Mail {
    sender: ann,
    to: [ann],
    subject: notice.subject(),
    text: notice.body(link),
  }.validate()
}

test "a question with control characters, or a very long word, can be mailed" {
  expect check_can_be_mailed(
    each("Who?\r\nBcc: x@example.com", "\u{0}\u{7f}", "🍕".repeat(140))
  ) succeeds
}

test "any question can be mailed" (question: Question) {
  expect check_can_be_mailed(question) succeeds
}
