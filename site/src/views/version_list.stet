// Every version that has been posted, with its words as they went out.
import ../desk
import ../phrases { page_language, say }
import ../rules/facts { Value, short_date }
import ../rules/language { Language }
import ../rules/notice { Notice }
import ../rules/versions { Version }
import ../rules/wording
import ./pair_editor { longest_phone }

pub view VersionList() {
  <div class="versions" key={desk.open.id}>
    for at, version in reverse desk.versions key at {
      <Entry version={version} number={at + 1}/>
    }
  </div>
}

view Entry(version: Version, number: Int) {
  var is_open = false

  live numerals = if page_language() == :arabic { desk.notice.numerals } else { :western }
  live day = @numerals.write(short_date(version.date, page_language()))
  live hour = Value.time(version.time).spelled(page_language(), @numerals)

  <details on.toggle={@is_open = not @is_open}>
    <summary>
      <b>{say(:version(number))}</b>
      " "
      <span class="muted">{say(:posted_at(@day, @hour))}</span>
    </summary>
    if @is_open { <Words notice={version.notice}/> }
  </details>
}

view Words(notice: Notice) {
  for block in notice.blocks key block.title.id {
    for at, pair in block.pairs() key pair.id {
      <div class="sides" class.title={at == 0}>
        for language in Language.all {
          spans = wording.fill(pair.text.get(language), language, notice.facts, notice.numerals)
          <p lang={language.code} dir={language.direction}>
            for position, span in spans key position {
              <span class.phone={span.kind.is_held and span.text.char_count() <= longest_phone}>
                {span.marked(language)}
              </span>
            }
          </p>
        }
      </div>
    }
  }
}
