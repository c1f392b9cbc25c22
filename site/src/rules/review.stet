// Decides whether a notice may be exported, and says what's in the way.
import ./facts { Fact }
import ./language { Both, Language }
import ./notice { Notice }
import ./numbers { Mismatch }
import ./pair { Pair }
import ./wording { Part, parse, typed_words }

// Each of these prevents an export. A fact is given by its position in the notice's list.
pub type Problem =
  | unwritten
  | untranslated(missing: Language)
  | stale
  | unknown_fact(typed: Text)
  | fact_without_value(position: Size)
  | fact_left_out(position: Size, of: Language)

pub fn problems(pair: Pair, facts: [Fact]) -> List<Problem> {
  claim result.is_empty() == is_sound(pair, facts)

  // Confirming can't clear a problem with the facts.
  claim if every problem in result { problem == :stale } {
    shares_its_facts(parse(pair.text.english, facts), parse(pair.text.arabic, facts), facts)
      and shares_its_facts(parse(pair.text.arabic, facts), parse(pair.text.english, facts), facts)
  }

  if pair.is_blank() { return [:unwritten] }
  if pair.is_blank_in(:english) { return [:untranslated(:english)] }
  if pair.is_blank_in(:arabic) { return [:untranslated(:arabic)] }

  english = parse(pair.text.english, facts)
  arabic = parse(pair.text.arabic, facts)
  var found = english.filter_map(part => fact_problem(part, facts, arabic, :arabic))
    + arabic.filter_map(part => fact_problem(part, facts, english, :english))
  if pair.is_stale() { found.push(:stale) }
  found
}

fn fact_problem(
  part: Part,
  facts: [Fact],
  partner: [Part],
  partner_language: Language,
) -> Problem? {
  match part {
    :unknown(typed) => :unknown_fact(typed)
    :mention(position) if not partner.has(part) => :fact_left_out(position, partner_language)
    :mention(position) if facts.get(position)?.value() is none => :fact_without_value(position)
    :mention(_) | :words(_) => none
  }
}

// Whether a line has a flag that someone may confirm anyway.
pub fn has_doubts(pair: Pair, facts: [Fact]) -> Bool {
  claim if number_mismatch(pair.text) is not none { result }

  // Nobody is told in one language that the doors open when the other says that they close.
  claim if any_changed_places(
    parse(pair.text.english, facts),
    parse(pair.text.arabic, facts),
    facts,
  ) {
    result or any problem in problems(pair, facts) { problem != :stale }
  }

  number_mismatch(pair.text) is not none or are_facts_reordered(pair.text, facts)
}

// Whether both sides mention the same facts, and first mention two of one kind in a different
// order. A date that changes places with a time is just grammar.
pub fn are_facts_reordered(text: Both<Text>, facts: [Fact]) -> Bool {
  spec in_english = parse(text.english, facts)
  spec in_arabic = parse(text.arabic, facts)
  spec are_the_same = every position in 0..facts.size {
    in_english.has(:mention(position)) == in_arabic.has(:mention(position))
  }

  claim result == (are_the_same and any_changed_places(in_english, in_arabic, facts))

  english = first_mentions(text.english, facts)
  arabic = first_mentions(text.arabic, facts)
  positions = List.filled_by(facts.size, position => position)
  positions.all(it => (english[it] is none) == (arabic[it] is none))
    and positions.any(
      one => positions.any(
        other => facts[one].kind == facts[other].kind
          and is_before(english[one], english[other])
          and is_before(arabic[other], arabic[one])
      )
    )
}

// For each fact, the first part of the text that mentions it.
fn first_mentions(text: Str, facts: [Fact]) -> List<Int?> {
  parts = parse(text, facts)
  List.filled_by(facts.size, position => parts.find(:mention(position)))
}

fn is_before(one: Int?, other: Int?) -> Bool { one is some(a) and other is some(b) and a < b }

spec fn any_changed_places(english: [Part], arabic: [Part], facts: [Fact]) -> Bool {
  any one in 0..facts.size {
    any other in 0..facts.size {
      facts[one].kind == facts[other].kind
        and comes_first(:mention(one), :mention(other), english)
        and comes_first(:mention(other), :mention(one), arabic)
    }
  }
}

// Both are there, and a reader meets `one` without having met `other`.
spec fn comes_first(one: Part, other: Part, parts: [Part]) -> Bool {
  parts.has(other) and any at in 0..parts.size {
    parts[at] == one and every met in 0..=at { parts[met] != other }
  }
}

// This flags a line and doesn't block it, since Arabic often says "two" with no numeral at all.
pub fn number_mismatch(text: Both<Text>) -> Mismatch? {
  claim (result is none)
    == (numbers.numbers_in(typed_words(text.english).char_list())
        == numbers.numbers_in(typed_words(text.arabic).char_list())
      and numbers.compare_phones(typed_words(text.english), typed_words(text.arabic)) is none)

  (english, arabic) = (typed_words(text.english), typed_words(text.arabic))
  if numbers.compare(english, arabic) is some(mismatch) { return mismatch }
  numbers.compare_phones(english, arabic)
}

// The shared phone numbers that readers would get with too few or too many digits.
pub fn miscounted_phones(notice: Notice) -> List<Fact> {
  List
    .filled_by(notice.facts.size, position => position)
    .filter(position => notice.facts[position].is_miscounted() and notice.uses_of(position) > 0)
    .map(position => notice.facts[position])
}

// A line is fit to post if it's confirmed, has both languages, and gives the same facts in each.
spec fn is_sound(pair: Pair, facts: [Fact]) -> Bool {
  english = parse(pair.text.english, facts)
  arabic = parse(pair.text.arabic, facts)
  pair.text == pair.confirmed
    and not pair.is_blank_in(:english)
    and not pair.is_blank_in(:arabic)
    and shares_its_facts(english, arabic, facts)
    and shares_its_facts(arabic, english, facts)
}

spec fn shares_its_facts(parts: [Part], partner: [Part], facts: [Fact]) -> Bool {
  every part in parts {
    match part {
      :words(_) => true
      :mention(position) => partner.has(part) and facts.get(position)?.value() is not none
      :unknown(_) => false
    }
  }
}

pub fn is_ready(notice: Notice) -> Bool {
  claim result
    == (not notice.blocks.is_empty()
      and every pair in notice.pairs() { is_sound(pair, notice.facts) })

  // Nobody is sent to the old gate because only the other language was corrected.
  claim if result {
    every block in notice.blocks {
      block.title.text == block.title.confirmed
        and every line in block.lines { line.text == line.confirmed }
    }
  }

  not notice.blocks.is_empty() and unfinished(notice).is_empty()
}

pub fn unfinished(notice: Notice) -> List<Pair> {
  notice.pairs().filter(pair => not problems(pair, notice.facts).is_empty())
}
