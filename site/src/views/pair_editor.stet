// One line of the notice, with a field for each language and whatever is wrong with it below.
import icons { Icon }
import widgets/combobox
import widgets/menus
import ../desk
import ../phrases { language_name, page_language, say }
import ../rules/facts { Fact }
import ../rules/language { Language }
import ../rules/pair { Pair }
import ../rules/wording { mention_of }
import ./flags { Flags }

// A longer one is a list of numbers, which has to wrap to stay in its field.
pub const longest_phone = 30

pub fn focus_on(id: Int, language: Language) {
  Window.focus("line-{id}-{language.name}")
  Window.scroll_into_view("line-{id}")
}

pub view PairEditor(pair: Pair, name: Str, is_title: Bool = false) {
  <div class="pair" class.poster-only={pair.is_poster_only and not is_title} id="line-{pair.id}">
    <div class="sides">
      for language in Language.all { <Side pair={pair} language={language} name={name}/> }
    </div>
    <menus.Menu
      class="ghost icon small insert"
      aria-label={say(:labeled(say(:mention_in_both), name))}
      data-tip={say(:mention_in_both)}
      disabled={desk.notice.facts.is_empty()}
    >
      view label() { <Icon name={icons.braces}/> }
      for fact in desk.notice.facts key fact.names.english {
        <menus.MenuItem on.click={desk.apply(:mention_in_both(pair.id, fact))}>
          <FactChoice fact={fact} language={page_language()}/>
        </menus.MenuItem>
      }
    </menus.Menu>
    if not is_title { <PosterOnlySwitch pair={pair} name={name}/> }
    <Flags pair={pair} name={name}/>
  </div>
}

view PosterOnlySwitch(pair: Pair, name: Str) {
  <label class="reach">
    <input
      type="checkbox"
      role="switch"
      aria-label={say(:labeled(say(:poster_only), name))}
      checked={pair.is_poster_only}
      on.change={desk.apply(:set_poster_only(pair.id, checked))}
    />
    {say(:poster_only)}
  </label>
}

// Each hint is in its field's language, and not the page's.
table placeholder(language: Language) -> Str {
  :english => "English. Type @ for a shared fact"
  :arabic  => "العربية. اكتب @ لمعلومة مشتركة"
}

view Side(pair: Pair, language: Language, name: Str) {
  var caret = 0

  live is_stale = pair.is_stale_in(language) and not pair.is_blank_in(language)

  // The @ is on the same key of an Arabic keyboard and an English one, which braces aren't.
  live begun = combobox.word_at(pair.text.get(language), @caret, "@")
  live offered = desk.notice.facts.filter(
    fact => @begun is some(typed)
      and fact.names.get(language).lower_ascii().contains(typed.word.lower_ascii())
  )
  live list = combobox.choices(@offered, mode: :in_text, on.pick: insert(value))

  fn insert(fact: Fact) {
    typed = copy (@begun else return)
    start = typed.before + mention_of(fact, language)
    desk.apply(:write(pair.id, language, start + typed.after))
    Window.place_caret("line-{pair.id}-{language.name}", start)
  }

  <div class="wording" class.stale={@is_stale} dir={language.direction}>
    <textarea
      id="line-{pair.id}-{language.name}"
      rows="1"
      lang={language.code}
      placeholder={placeholder(language)}
      aria-label={say(:field(name, language_name(language)))}
      aria-describedby="flags-{pair.id}"
      aria-autocomplete="list"
      aria-controls={@list.id}
      aria-activedescendant={@list.active_id}
      value={pair.text.get(language)}
      on.input={
        desk.apply(:write(pair.id, language, value))
        @caret = event.selection?.1 else 0
        @list.start_over()
      }
      on.keydown={_ = @list.press(event)}
      on.blur={@list.close()}
    ></textarea>
    <AsRead text={pair.text.get(language)} language={language}/>
    <combobox.Listbox list={@list} popup_label={say(:shared_facts)}>
      view row(fact) { <FactChoice fact={fact} language={language}/> }
    </combobox.Listbox>
    if @is_stale {
      // When both have been edited, neither is known to be behind.
      <span class="stale-tag">
        {say(if pair.is_stale_in(language.other()) { :to_confirm } else { :stale })}
      </span>
    }
  </div>
}

// Covers a field until it has the focus, to show its facts filled in and its phone numbers in
// order.
view AsRead(text: Str, language: Language) {
  live spans = wording.fill(text, language, desk.notice.facts, desk.notice.numerals)

  if @spans.any(span => span.kind.is_shared or span.marks != :unmarked) {
    <div class="as-read" lang={language.code} aria-hidden="true">
      for at, span in @spans key at {
        <span
          class.shared={span.kind.is_shared}
          class.phone={span.kind.is_held}
          class.long={span.text.char_count() > longest_phone}
        >
          {span.marked(language)}
        </span>
      }
    </div>
  }
}

view FactChoice(fact: Fact, language: Language) {
  <b>{fact.names.get(language)}</b>
  if fact.value() is some(value) {
    " "
    <bdi class="muted">{value.spelled(language, desk.notice.numerals)}</bdi>
  }
}
