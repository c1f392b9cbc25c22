// The dates, times and phone numbers that both languages share.
import icons { Icon }
import time { Date }
import widgets/dialog
import ../desk
import ../phrases { fact_kind_name, language_name, page_language, say }
import ../rules/facts { Fact, FactKind, is_valid_name }
import ../rules/language { texts }
import ../rules/wording { mention_of }

pub view FactsPanel() {
  var is_adding = false
  var today = desk.today()

  // An office may leave the page open for days.
  task follow_the_calendar {
    loop {
      await sleep(10m)
      @today = desk.today()
    }
  }

  <section class="facts" aria-labelledby="facts-title">
    <header>
      <h2 id="facts-title">{say(:shared_facts)}</h2>
      <p class="muted">{say(:facts_hint)}</p>
      <button class="ghost small" on.click={@is_adding = true}>
        <Icon name={icons.plus}/>{say(:add_fact)}
      </button>
    </header>
    <ul>
      for position, fact in desk.notice.facts key fact.names.english {
        <FactCard fact={fact} line_count={desk.notice.uses_of(position)} today={@today}/>
      }
    </ul>
    if @is_adding { <NewFact on.close={@is_adding = false}/> }
  </section>
}

view FactCard(fact: Fact, line_count: Int, today: Date) {
  live name = fact.names.get(page_language())

  <li class="fact">
    <div class="names">
      <span lang="en">{mention_of(fact, :english)}</span>
      <span lang="ar" dir="rtl">{mention_of(fact, :arabic)}</span>
    </div>
    <input
      type={match fact.kind {
        :date => "date"
        :time => "time"
        :phone => "tel"
      }}
      dir="ltr"
      aria-label={say(:value_of(@name))}
      value={fact.entry}
      on.input={desk.apply(:enter_fact(fact.names.english, value))}
    />
    // The browser chooses the field's order, so 01/12/2027 could be either of two days.
    if fact.kind == :date and fact.value() is some(date) {
      <p class="spelled">{date.spelled(page_language(), desk.notice.numerals)}</p>
    }
    <footer>
      if doubt_about(fact, today) is some(doubt) {
        <small class="doubt">{doubt}</small>
      } else {
        <small class="muted">{say(:used_in(line_count))}</small>
      }
      if line_count == 0 {
        <button
          class="ghost icon small"
          aria-label={say(:remove(@name))}
          on.click={desk.apply(:remove_fact(fact.names.english))}
        >
          <Icon name={icons.x}/>
        </button>
      }
    </footer>
  </li>
}

fn doubt_about(fact: Fact, today: Date) -> Text? {
  match (fact.kind, fact.value()) {
    _ if fact.entry.is_blank() => none
    (:phone, none) => say(:not_a_phone)
    _ if fact.is_miscounted() => say(:miscounted)
    (:date, none) => say(:not_a_date)
    (_, some(:date(date))) if date < today => say(:date_passed)
    else => none
  }
}

view NewFact(on.close) {
  var kind = FactKind.date
  var english = ""
  var arabic = ""
  var refusal: Text? = none

  fn add() {
    names = [@english.trim(), @arabic.trim()]
    if not names.all(name => is_valid_name(name)) {
      @refusal = say(:bad_name)
    } else if not names.all(name => desk.notice.is_free_name(name)) {
      @refusal = say(:name_taken)
    } else {
      desk.apply(:add_fact(Fact { kind: @kind, names: texts(names[0], names[1]), entry: "" }))
      on.close()
    }
  }

  <dialog.Dialog aria-labelledby="new-fact-title" on.close={on.close()}>
    <form on.submit={add()}>
      <h2 id="new-fact-title">{say(:add_fact)}</h2>
      <label>
        {say(:fact_kind)}
        <select value={edit @kind}>
          for choice in FactKind.all {
            <option value={choice.name}>{fact_kind_name(choice)}</option>
          }
        </select>
      </label>
      <label>
        {say(:name_in(language_name(:english)))} <input
          lang="en"
          dir="ltr"
          placeholder="last day"
          value={edit @english}
        />
      </label>
      <label>
        {say(:name_in(language_name(:arabic)))} <input
          lang="ar"
          dir="rtl"
          placeholder="آخر يوم"
          value={edit @arabic}
        />
      </label>
      if @refusal is some(refusal) { <p class="doubt" role="alert">{refusal}</p> }
      <footer>
        <button type="button" on.click={on.close()}>{say(:cancel)}</button>
        <button class="primary">{say(:add)}</button>
      </footer>
    </form>
  </dialog.Dialog>
}
