import ./samples { layout_of, rect }

expect [letters([]), letters([25]), letters([0, 2]), letters([0, 1, 3])]
  == ["", "Z", "A and C", "A, B and D"]

test "the share that's used counts every part, and is rounded to the nearest percent" {
  expect layout_of([]).percent_used() == 0
  expect layout_of([rect(0, 0, 500, 250), rect(600, 0, 100, 130)]).percent_used() == 28
}

test "a layout has no more parts than there are letters, and no id twice" {
  part = Part { id: 0, name: "Peg", length: 10, width: 10, x: 0, y: 0 }
  expect Parts.of(List.filled_by(26, id => Part { ..part, id })) is not none
  expect Parts.of(List.filled_by(27, id => Part { ..part, id })) is none
  expect Parts.of(List.filled(2, part)) is none
}

// ## Sheets' names

type Word = birch | oak | ply | birchply
type Gap = one | three | tab | no_break

table spelling(gap: Gap) -> Str {
  :one      => " "
  :three    => "   "
  :tab      => "\t"
  :no_break => "\u{a0} "
}

// The name has any spaces before, between and after its one or two words.
fn sheet_named(first: Word, second: Word?, gaps: (Gap?, Gap, Gap?)) -> Sheet {
  (before, after) = (gaps.0.map(spelling) else "", gaps.2.map(spelling) else "")
  rest = second.map(word => "{spelling(gaps.1)}{word.name}") else ""
  Sheet { id: "ply", name: "{before}{first.name}{rest}{after}", length: 1000, width: 500 }
}

test "two sheets of one size are the same just when their names have the same words" (
  words: (Word, Word?),
  other_words: (Word, Word?),
  gaps: (Gap?, Gap, Gap?),
  other_gaps: (Gap?, Gap, Gap?),
) {
  sheet = sheet_named(words.0, words.1, gaps)
  respaced = sheet_named(words.0, words.1, other_gaps)
  expect sheet.is_same_as(respaced) and sheet.description() == respaced.description()
  expect sheet.is_same_as(sheet_named(other_words.0, other_words.1, other_gaps))
    == (words == other_words)
}
