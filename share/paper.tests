fn options_named(names: [Str]) -> List<Option> {
  List.filled_by(names.size, id => Option { id, name: names[id] })
}

pub fn paper_of(question: Str, names: [Str]) -> Paper {
  Paper { question, options: options_named(names) }
}

test "a paper has from 2 to 30 options" {
  count = each(0, 1, 2, 30, 31)
  options = List.filled_by(count, id => Option { id, name: "Option {id}" })
  expect (Options.of(options) is not none) == (count is 2 | 30)
}

test "two options can't have names that read the same" {
  expect Options.of(options_named(["Café", "Zoo", each("Café", "CAFÉ", " café ")])) is none
}

test "a question or a name can't be blank" {
  blank: Text = each("", "  ", "\u{3000}")
  expect Question.of(blank) is none and OptionName.of(blank) is none
}

test "each text may be as long as its limit, in characters, and no longer" {
  over = each(0, 1)
  expect (Question.of("é".repeat(140 + over)) is none) == (over > 0)
  expect (Details.of("é".repeat(2_000 + over)) is none) == (over > 0)
  expect (OptionName.of("é".repeat(60 + over)) is none) == (over > 0)
  expect (OptionNote.of("é".repeat(140 + over)) is none) == (over > 0)
}
