import ./helpers { example }
import ./wording { fill }

fn spans_in(text: Str, language: Language) -> List<Span> {
  fill(text, language, example().facts, :western).filter(span => not span.text.is_empty())
}

test "each kind of text is told apart" {
  for (typed, kinds) in [
    ("Gate 4, 9:30", [Kind.words]),
    (`{opens}`, [:date_or_time]),
    (`{helpline}`, [:shared_phone]),
    ("079 555 0123", [:typed_phone]),
    ("751-1000", [:phone_or_range]),
    ("12 500", [:phone_or_amount]),
    ("12-1-2027", [:dashed_date]),
  ] {
    expect spans_in(typed, :arabic).map(span => span.kind) == kinds
  }

  expect spans_in("12-1-2027 - 14.1.2027", :arabic).map(span => span.kind)
    == [:date_in_range, :words, :date_in_range]
  expect spans_in("سلمى 412 - 150 families", :english).map(span => span.kind)
    == [:words, :list_and_words]
}

test "a span's marks go by the words beside it" {
  for (typed, language, marks) in [
    ("Call 079 555 0123", Language.english, Marks.unmarked),
    ("اتصل 079 555 0123", :arabic, :pinned),
    ("اتصل 079 555 0123x", :arabic, :pinned_to_latin),
    (`UN {opens}`, :arabic, :set_off),
    ("الملف 199-12C01234", :arabic, :set_off_as_latin),
  ] {
    expect spans_in(typed, language)[1].marks == marks
  }
}
