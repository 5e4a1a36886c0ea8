// The wording of the mail about formal votes. Nothing here knows a ballot, a voter or who the mail
// is for, so everyone gets the same words.
import unicode
import zone
import ../share/paper { Paper }
import ../share/tiebreak_effect { TiebreakEffect }

pub data Bulletin { paper: Paper, roll_size: Int, ballots_needed: Int, news: News }

pub type News =
  | opened(closes_at: Moment)
  | rescheduled(closes_at: Moment)
  | still_open(closes_at: Moment)
  | closed(Minutes)

// There's no `order` if the vote ended undecided.
pub data Minutes {
  opened_at: Moment,
  closed_at: Moment,
  is_early: Bool,
  ballot_count: Int,
  order: List<Size>?,
  tiebreak: List<Size>,
  tiebreak_effect: TiebreakEffect?,
}

pub fn Bulletin.subject(self) -> Text {
  heading: Str = match @news {
    :opened(_) => "Notice of a formal vote"
    :rescheduled(_) => "New closing time"
    :still_open(_) => "Reminder to vote"
    :closed(_) => "Record of a formal vote"
  }

  "{heading}: {one_line(@paper.question)}"
}

pub fn Bulletin.body(self, link: Href) -> Text {
  details: Text = match @news {
    :opened(closes_at) => @notice(closes_at)
    :rescheduled(closes_at) =>
      "This formal vote's closing time has changed.\n\nCloses: {in_utc(closes_at)}"
    :still_open(closes_at) => @reminder(closes_at)
    :closed(minutes) => @record(minutes)
  }

  "Question: {one_line(@paper.question)}\n\n{details}\n\nThe vote's page:\n{link}\n"
}

fn Bulletin.notice(self, closes_at: Moment) -> Text {
  options: List<Text> = @paper.options.map(option => "- {one_line(option.name)}")
  """
    A formal vote has opened, and you're on its roll.

    Options:
    {options.join("\n")}

    Closes: {in_utc(closes_at)}
    On the roll: {@roll_size}
    Ballots needed: {@ballots_needed}
    """
}

fn Bulletin.reminder(self, closes_at: Moment) -> Text {
  """
    This formal vote is still open, and you have no ballot in.

    Closes: {in_utc(closes_at)}
    Ballots needed: {@ballots_needed}
    """
}

fn Bulletin.record(self, minutes: Minutes) -> Text {
  timing: Str = if minutes.is_early { "early, by a chair" } else { "at its closing time" }
  """
    This formal vote has closed.

    Opened: {in_utc(minutes.opened_at)}
    Closed: {in_utc(minutes.closed_at)} ({timing})
    On the roll: {@roll_size}
    Ballots needed: {@ballots_needed}
    Ballots cast: {minutes.ballot_count}

    {@verdict(minutes)}
    """
}

fn Bulletin.verdict(self, minutes: Minutes) -> Text {
  counted = minutes.order else return "It's undecided, since it didn't meet its quorum."
  var text = "Final order:"
  for i, option in counted {
    text.add("\n{i + 1}. {one_line(@paper.options[option].name)}")
  }

  if minutes.tiebreak_effect is some(effect) {
    text.add("\n\n{effect.in_words}\n\n{@describe_tiebreak(minutes.tiebreak)}")
  }

  text
}

fn Bulletin.describe_tiebreak(self, tiebreak: [Size]) -> Text {
  origin: Str = match @paper.tiebreak_method {
    :by_lot => "drawn by lot"
    :as_listed => "set by the chair"
  }

  options: List<Text> = tiebreak.map(option => "- {one_line(@paper.options[option].name)}")
  "The tiebreak was {origin} before voting opened. From highest to lowest:\n{options.join("\n")}"
}

// The server doesn't know where the reader is.
fn in_utc(moment: Moment) -> Text { zone.format("%A, %B %-d, %Y, %H:%M UTC", moment) }

// A control character in a subject would stop the mail, and a line break in a name could pass for
// another line of the record.
fn one_line(text: Str) -> Text {
  var spaced = ""
  for char in text.chars {
    spaced.push_char(if char < ' ' or char == '\u{7f}' { ' ' } else { char })
  }

  unicode.words(spaced).join(" ")
}
