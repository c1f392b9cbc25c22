// The side of the page that shows what readers will get, and exports it.
import icons { Icon }
import extra/zoomable { Zoomable }
import widgets/tabs
import ../desk
import ../exports
import ../phrases { Say, language_name, page_language, say }
import ../press
import ../rules/language { Language }
import ../rules/message { Culprit }
import ../rules/pair { Pair }
import ../rules/review
import ../rules/wording { mention_of }
import ./appearance { Appearance }
import ./pair_editor { focus_on }
import ./poster_view { PosterView }
import ./posting { PostingBar }
import ./version_list { VersionList }

type Preview = poster | text_messages | correction | versions

table name_of(preview: Preview) -> Say {
  :poster        => :poster
  :text_messages => :text_messages
  :correction    => :correction
  :versions      => :versions
}

live is_final = desk.edition.is_final

pub view Output() {
  var chosen = Preview.poster

  live offered: List<Preview> = if desk.versions.is_empty() {
    [:poster, :text_messages]
  } else {
    Preview.all
  }

  live preview = if @offered.has(@chosen) { @chosen } else { Preview.poster }

  <aside class="output" aria-label={say(:preview)}>
    <Readiness/>
    <header>
      <tabs.Tabs
        id="preview"
        aria-label={say(:preview)}
        items={@offered}
        selected={@preview}
        on.select={@chosen = value}
      >
        view label(tab) { {say(name_of(tab))} }
      </tabs.Tabs>
      <Appearance/>
    </header>
    <tabs.Panel id="preview" class="panel">
      match @preview {
        :poster => <PosterPreview/>
        :text_messages => <FullMessages/>
        :correction => <Correction/>
        :versions => <VersionList/>
      }
    </tabs.Panel>
    <PostingBar/>
  </aside>
}

view Readiness() {
  live is_ready = review.is_ready(desk.notice)
  live latest = desk.versions.size
  live unfinished = review.unfinished(desk.notice)
  live flagged = desk.notice.pairs().filter(pair => review.has_doubts(pair, desk.notice.facts))
  live for_numbers = @flagged.count(pair => review.number_mismatch(pair.text) is not none)
  live for_facts = @flagged.count(pair => review.are_facts_reordered(pair.text, desk.notice.facts))

  <div class="readiness" class.ready={@is_final}>
    <Icon name={if @is_final { icons.circle_check } else { icons.lock }}/>
    <p role="status">
      <b>
        {say(
          if @is_final {
            :ready
          } else if @is_ready {
            :needs_posting
          } else {
            :blocked(@unfinished.size)
          }
        )}
      </b>
      if desk.edition.is_posted() {
        <small class="version">{say(:unchanged_since(@latest))}</small>
      } else if @latest > 0 {
        <small>{say(:changed_since(@latest))}</small>
      }
      if @is_ready and @for_numbers > 0 { <small>{say(:flagged(@for_numbers))}</small> }
      if @is_ready and @for_facts > 0 { <small>{say(:flagged_facts(@for_facts))}</small> }
      for fact in review.miscounted_phones(desk.notice) key fact.names.english {
        <small>{say(:miscounted_fact(mention_of(fact, page_language())))}</small>
      }
    </p>
    if (@unfinished + @flagged).first() is some(pair) {
      <button class="small" on.click={go_to(pair)}>{say(:show_me)}</button>
    }
  </div>
}

// Goes to the side that's missing or has fallen behind, if one is.
fn go_to(pair: Pair) {
  behind = Language.all.filter(it => pair.is_blank_in(it))
    + Language.all.filter(it => pair.is_stale_in(it))
  focus_on(pair.id, behind.first() else page_language())
}

view PosterPreview() {
  <div class="wall">
    if press.sheet is some(sheet) {
      <Zoomable class="paper" label={say(:poster)}>
        <PosterView id="poster" sheet={sheet}/>
      </Zoomable>
    }
  </div>
  if press.sheet is some(sheet) and sheet.crowding() is some(crowding) {
    <p class="alert warning">
      {say(if crowding == :too_long { :too_long } else { :too_wide })}
    </p>
  }
  <div class="actions">
    <button class="primary" disabled={not @is_final} on.click={exports.print_poster()}>
      <Icon name={icons.printer}/>{say(:print)}
    </button>
    <button disabled={not @is_final} on.click={await exports.download_picture()}>
      <Icon name={icons.image_down}/>{say(:picture)}
    </button>
  </div>
}

view FullMessages() {
  live left_out = message.count_poster_only(desk.notice.blocks)

  if @left_out > 0 {
    <p class="poster-only-note">{say(:lines_left_out(@left_out))}</p>
  }
  if message.is_all_left_out(desk.notice) {
    <p class="empty">{say(:nothing_to_send)}</p>
  } else {
    <Messages kind={:full}/>
  }
}

view Correction() {
  if desk.edition.changes is some(changes) {
    sent_anyway = message.count_poster_only(changes.sent())
    if sent_anyway > 0 {
      <p class="poster-only-note">{say(:sent_anyway(sent_anyway))}</p>
    }
    <Messages kind={:correction}/>
  } else {
    <p class="empty">{say(:no_correction)}</p>
  }
}

view Messages(kind: message.Kind) {
  for language in [Language.arabic, :english] {
    if message.text_of(desk.edition, kind, language) is some(text) {
      <Message kind={kind} language={language} text={text}/>
    }
  }
}

view Message(kind: message.Kind, language: Language, text: Str) {
  live cost = message.cost(text)
  live name = language_name(language)

  <section class="message" id="message-{language.name}" aria-label={@name}>
    <div class="bubble" class.draft={not @is_final}>
      if not @is_final { <b>{say(:draft_message)}</b> }
      <p lang={language.code} dir={language.direction}>{text}</p>
    </div>
    <div class="actions">
      <small>
        {say(:sms_cost(@cost.characters, @cost.parts))}
        if language == :english and @cost.outside_gsm is some(culprit) { ". {explain(culprit)}" }
      </small>
      if exports.message_link(desk.edition, kind, language) is some(link) {
        <a class="button small" href={link}>{say(:send)}</a>
      }
      <button
        class="primary small"
        aria-label={say(:labeled(say(:copy_text), @name))}
        disabled={not @is_final}
        on.click={await exports.copy_message(kind, language)}
      >
        <Icon name={icons.copy_icon}/>{say(:copy_text)}
      </button>
    </div>
  </section>
}

fn explain(culprit: Culprit) -> Text {
  match culprit {
    :sign(sign) => say(:costly("{sign}"))
    :invisible => say(:costly_invisible)
    :phone_mark => say(:costly_phone)
  }
}
