// Says what's wrong with a line, and lets someone confirm it.
import diff
import icons { Icon }
import locale
import ../desk
import ../phrases { language_name, page_language, say }
import ../rules/direction { after_phone, before_phone }
import ../rules/language { Language }
import ../rules/numbers { Mismatch }
import ../rules/pair { Pair }
import ../rules/review { Problem }
import ../rules/wording { mention_of }

pub view Flags(pair: Pair, name: Str) {
  live problems = review.problems(pair, desk.notice.facts)
  live mismatch = if pair.is_one_sided() { none } else { review.number_mismatch(pair.text) }
  live noted = wording.fill(pair.text.arabic, :arabic, [], :western)
    .filter(it => it.is_pinned() and it.kind.note != :no_note)

  // A fact that has no value is a problem in both languages, and is reported once.
  live sentences = Set.of(@problems.filter(it => it != :stale).map(it => describe(it, pair)))

  <div class="flags" id="flags-{pair.id}">
    for sentence in @sentences {
      <p class="flag" class.quiet={pair.is_blank()}><Icon name={icons.circle_alert}/>{sentence}</p>
    }
    if @mismatch is some(mismatch) {
      <p class="flag numbers" class.quiet={not pair.is_stale()}>
        <Icon name={icons.equal_not}/>{describe_numbers(mismatch)}
      </p>
    }
    if review.are_facts_reordered(pair.text, desk.notice.facts) {
      <p class="flag" class.quiet={not pair.is_stale()}>
        <Icon name={icons.arrow_left_right}/>{say(:facts_reordered)}
      </p>
    }
    for at, span in @noted key at {
      number = before_phone(page_language()) + span.text + after_phone(page_language())
      advice = if span.kind.note == :with_advice { " {say(:range_advice)}" } else { "" }
      <p class="flag quiet"><Icon name={icons.phone}/>"{say(:typed_phone(number))}{advice}"</p>
    }
    if @problems.has(:stale) {
      <Review pair={pair} name={name} has_doubts={review.has_doubts(pair, desk.notice.facts)}/>
    }
  </div>
}

view Review(pair: Pair, name: Str, has_doubts: Bool) {
  live verb = say(if has_doubts { :confirm_anyway } else { :confirm })

  <div class="review">
    if not is_new(pair) {
      <div class="sides">
        for language in Language.all {
          <div lang={language.code} dir={language.direction}>
            if pair.is_stale_in(language.other()) {
              <Changes pair={pair} language={language}/>
            }
          </div>
        }
      </div>
    }
    <div class="question">
      <p>{describe(:stale, pair)}</p>
      <button
        class="small"
        aria-label={say(:labeled(@verb, name))}
        on.click={desk.apply(:confirm(pair.id, pair.text))}
      >
        <Icon name={icons.check}/>{@verb}
      </button>
    </div>
  </div>
}

// Shows the confirmed wording above the present one. Run together, a 2 that became a 4 would read
// as 24.
view Changes(pair: Pair, language: Language) {
  before = wording.finished(pair.confirmed.get(language), language, [], :western)
  after = wording.finished(pair.text.get(language), language, [], :western)
  segments = diff.words(before, after)

  <p class="before">
    for at, segment in segments key at {
      if segment.kind == :removed {
        <del>{segment.text}</del>
      } else if segment.kind != :added {
        {segment.text}
      }
    }
  </p>
  <p class="after">
    for at, segment in segments key at {
      if segment.kind == :added {
        <ins>{segment.text}</ins>
      } else if segment.kind != :removed {
        {segment.text}
      }
    }
  </p>
}

fn is_new(pair: Pair) -> Bool { pair.confirmed.english.is_empty() }

fn describe(problem: Problem, pair: Pair) -> Text {
  match problem {
    :unwritten => say(:unwritten)
    :untranslated(language) => say(:untranslated(language_name(language)))
    :stale if is_new(pair) => say(:newly_written)
    :stale => match Language.all.filter(language => pair.is_stale_in(language)) {
      [stale] => say(:behind(language_name(stale), language_name(stale.other())))
      else => say(:both_changed)
    }
    :unknown_fact(typed) => say(:unknown_fact(typed))
    :fact_without_value(position) =>
      say(:no_value(mention_of(desk.notice.facts[position], page_language())))
    :fact_left_out(position, language) =>
      say(:left_out(mention_of(desk.notice.facts[position], language), language_name(language)))
  }
}

fn describe_numbers(mismatch: Mismatch) -> Text {
  :different(unmatched) = mismatch else return say(:numbers_reordered)
  var sentences: List<Text> = [say(:numbers_differ)]
  for language in Language.all {
    if unmatched.get(language).is_empty() { continue }
    sentences.push(say(:only_in(language_name(language), locale.list(unmatched.get(language)))))
  }

  sentences.join(" ")
}
