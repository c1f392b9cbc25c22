// One line of the notice, with a field for each language and whatever is wrong with it below.
import ../desk
import ../phrases { language_name, say }
import ../rules/language { Language }
import ../rules/pair { Pair }
import ./flags { Flags }

pub fn focus_on(id: Int, language: Language) {
  Window.focus("line-{id}-{language.name}")
  Window.scroll_into_view("line-{id}")
}

pub view PairEditor(pair: Pair, name: Str) {
  <div class="pair" id="line-{pair.id}">
    <div class="sides">
      for language in Language.all { <Side pair={pair} language={language} name={name}/> }
    </div>
    <Flags pair={pair} name={name}/>
  </div>
}

view Side(pair: Pair, language: Language, name: Str) {
  live is_stale = pair.is_stale_in(language) and not pair.is_blank_in(language)

  <div class="wording" class.stale={@is_stale} dir={language.direction}>
    <textarea
      id="line-{pair.id}-{language.name}"
      rows="1"
      lang={language.code}
      aria-label={say(:field(name, language_name(language)))}
      aria-describedby="flags-{pair.id}"
      value={pair.text.get(language)}
      on.input={desk.apply(:write(pair.id, language, value))}
    ></textarea>
    if @is_stale { <span class="stale-tag">{say(:stale)}</span> }
  </div>
}
