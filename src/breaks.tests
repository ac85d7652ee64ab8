import ./arrangements { rearrange }
import ./samples { lines_of, studio }

pub fn flaws_in(text: Str) -> List<Flaw> { flaws(lines_of(text), studio().layout) }

test "lines that are too long or too many" {
  expect flaws_in("{"o\u{323}\u{300}".repeat(20)}|b").is_empty()
  expect flaws_in("b|{"x".repeat(21)}|c") == [:too_many_lines(3), :long_line(2, 21)]
}

test "a break that strands a word, in any case or normal form" {
  expect flaws_in("Look! \"The|dog\"") == [:awkward_break(1, :after_word("The"))]
  expect flaws_in("Ask Mr.|Bello") == [:awkward_break(1, :after_word("Mr."))]
  expect flaws_in("Ó wà ni\u{301}|ilé") == [:awkward_break(1, :after_word("ni\u{301}"))]
  expect flaws_in("Wannan kare|ne!") == [:awkward_break(1, :before_word("ne"))]
  expect flaws_in(each("An ele-|phant", "I was-|Never mind")) == [:awkward_break(1, :inside_word)]
}

test "punctuation, another tone or another speaker makes a break fair" {
  expect flaws_in(each("I want to.|Do you?", "Kai,|ne", "Òun ni|ọba", "- It's the|- Hush!"))
    .is_empty()
  expect flaws_in(each("I was--|Never mind", "Wait--|no", "Ga 'a|nan")).is_empty()
  expect flaws_in(each("I was–|Never", "I was—|Never", "I was -|Never", "Apollo-|11")).is_empty()
}

test "no text makes it panic" (text: List<Text>) {
  lines = wording.visible_lines(text)
  _ = flaws(lines, studio().layout)
  _ = rearrange(lines, studio().layout)
}
