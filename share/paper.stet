// What a poll asks. A form shows the message that follows each `where`.
import unicode
import ./turnout { Quorum }

pub const max_options = 30

pub type Question = Text
  where not unicode.trim(it).is_empty() and it.char_count() <= 140,
    "Ask a question of up to 140 characters."

pub type Details = Text where it.char_count() <= 2_000, "Keep the details to 2,000 characters."

pub type OptionName = Text
  where not unicode.trim(it).is_empty() and it.char_count() <= 60,
    "Name the option in up to 60 characters."

pub type OptionNote = Text where it.char_count() <= 140, "Keep the note to 140 characters."

// `id` only tells a draft's rows apart while they're edited. Ballots and results know an option by
// its position on the paper.
pub data Option { key id: Int, name: OptionName, note: OptionNote = "" }

pub type Options = List<Option>
  where 2 <= it.size <= max_options and are_distinct(it),
    "Give 2 to 30 options, each with a different name."

fn are_distinct(options: [Option]) -> Bool {
  Set.of(options.map(option => unicode.name_key(option.name))).size == options.size
    and Set.of(options.map(option => option.id)).size == options.size
}

// What a reader can make out of its name. A page draws a run of spaces as one. An invisible
// character is left out even where it changes an emoji or a letter, since fonts differ on that.
pub fn Option.visible_name(self) -> Text {
  var drawn = ""
  for char in @name.chars {
    if not is_invisible(char) { drawn.push_char(char) }
  }

  unicode.name_key(unicode.words(drawn).join(" "))
}

fn is_invisible(char: Char) -> Bool {
  match char {
    '\t'..='\r' | '\u{85}' => false               // These controls are spaces.
    '\u{2800}' | '\u{fff9}'..='\u{fffc}' => true  // blank braille, and marks for notes and objects
    else => unicode.is_default_ignorable(char) or unicode.category(char) is :control
  }
}

// How the tiebreak is chosen when voting opens.
pub type TiebreakMethod = by_lot | as_listed

pub data Paper {
  question: Question,
  details: Details = "",
  options: Options,
  tiebreak_method: TiebreakMethod = :by_lot,
  quorum: Quorum? = none,  // Only a formal vote has one.
}

pub fn Paper.is_formal(self) -> Bool { @quorum is not none }
