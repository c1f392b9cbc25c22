// Everything that the page says in its own voice.
import locale
import messages
import ./rules/facts { FactKind }
import ./rules/language { Language }
import ./rules/notice { BlockKind }

pub table Say                          | text: Literal? {
  brand                                | `Notices`
  english                              | `English`
  arabic                               | `Arabic`
  undo                                 | `Undo`
  redo                                 | `Redo`
  cancel                               | `Cancel`

  // The office's notices.
  notices                              | `Notices menu`
  unreadable                           | `The notices saved in this browser couldn’t be read, so this is the example.`
  untitled                             | `Untitled notice`
  draft                                | `Draft`
  new_notice                           | `New notice`
  duplicate                            | `Make a copy`
  duplicated                           | `You’re now editing the copy.`
  save_draft                           | `Save draft to a file`
  open_draft                           | `Open a draft`
  not_a_draft                          | `That file isn’t a draft from this page.`
  delete_notice                        | `Delete this notice`
  delete_question(title: Text)         | `Delete “{title}”?`
  delete_detail                        | `This can’t be undone.`
  delete                               | `Delete`

  // Shared facts.
  shared_facts                         | `Shared facts`
  facts_hint                           | `Enter each one once, and both languages follow it.`
  date                                 | `Date`
  time                                 | `Time`
  phone                                | `Phone number`
  value_of(fact: Text)                 | `Value of {fact}`
  remove(item: Text)                   | `Remove {item}`
  used_in(n: Int)                      | `{n, plural, =0 {Not used yet} one {In # line} other {In # lines}}`
  not_a_phone                          | `This isn’t a phone number.`
  miscounted                           | `This number has too few or too many digits.`
  not_a_date                           | `Write the year in full.`
  date_passed                          | `This date has passed.`
  add_fact                             | `Add a fact`
  add                                  | `Add`
  fact_kind                            | `Kind`
  name_in(language: Text)              | `Name in {language}`
  bad_name                             | `Each name has to be filled in, with no braces.`
  name_taken                           | `Another fact has that name.`

  // Blocks and their lines.
  blocks                               | `Blocks`
  heading                              | `Heading`
  schedule                             | `Schedule`
  address                              | `Address`
  checklist                            | `Checklist`
  title_of(block: Text)                | `{block} title`
  line_of(block: Text, n: Int)         | `{block} line {n}`
  field(line: Text, language: Text)    | `{line} in {language}`
  lines_of(block: Text)                | `Lines of {block}`
  add_line                             | `Add a line`
  add_block                            | `Add a block`
  no_blocks                            | `This notice has no blocks yet. A heading is a good place to start.`
  mention_in_both                      | `Add a fact to both languages`
  poster_only                          | `Poster only`

  // What's wrong with a line.
  stale                                | `Stale`
  to_confirm                           | `To confirm`
  behind(stale: Text, edited: Text)    | `The {edited} has changed. Does the {stale} still match?`
  both_changed                         | `Both languages have changed. Do they match?`
  newly_written                        | `This line is new. Do the two languages match?`
  unwritten                            | `This line is still empty.`
  untranslated(language: Text)         | `The {language} is missing.`
  unknown_fact(typed: Text)            | `{typed} isn’t a shared fact.`
  no_value(fact: Text)                 | `{fact} needs a value, under Shared facts.`
  left_out(fact: Text, language: Text) | `The {language} leaves out {fact}.`
  numbers_differ                       | `The numbers differ.`
  only_in(language: Text, list: Text)  | `Only the {language} has {list}.`
  numbers_reordered                    | `The same numbers come in a different order.`
  facts_reordered                      | `The same shared facts come in a different order.`
  typed_phone(number: Text)            | `A phone number can look reversed as you type, but readers will see {number}.`
  range_advice                         | `If it’s a range, write it with إلى.`
  confirm                              | `Confirm`
  confirm_anyway                       | `Confirm anyway`
  labeled(action: Text, item: Text)    | `{action}: {item}`

  // The preview and the exports.
  poster                               | `Poster`
  text_messages                        | `Text messages`
  preview                              | `Preview`
  ready                                | `Ready to export`
  flagged(n: Int)                      | `{n, plural, one {# confirmed line has} other {# confirmed lines have}} numbers that differ.`
  flagged_facts(n: Int)                | `{n, plural, one {# confirmed line has} other {# confirmed lines have}} shared facts in a different order.`
  miscounted_fact(fact: Text)          | `{fact} has too few or too many digits.`
  blocked(n: Int)                      | `{n, plural, =0 {There’s nothing to export yet} one {# line needs attention before export} other {# lines need attention before export}}`
  ink                                  | `Poster colour`
  teal                                 | `Teal`
  blue                                 | `Blue`
  red                                  | `Red`
  black                                | `Black`
  numerals                             | `Numerals for Arabic dates and times`
  too_long                             | `This is too long for an A4 sheet, so it will print very small.`
  too_wide                             | `Part of a line is too long to break, so it will print very small. Split it with commas or new lines.`
  show_me                              | `Show me`
  print                                | `Print or save as PDF`
  picture                              | `Download picture`
  picture_failed                       | `This browser couldn’t make the picture. Print it or save it as a PDF instead.`
  copy_text                            | `Copy`
  send                                 | `Open in Messages`
  copied(language: Text)               | `The {language} message is copied.`
  copy_failed                          | `This browser wouldn’t copy it. Select the message and copy it yourself.`
  draft_message                        | `DRAFT. Don’t send this.`
  lines_left_out(n: Int)               | `{n, plural, one {# poster-only line is} other {# poster-only lines are}} left out.`
  nothing_to_send                      | `There’s nothing to send.`
  sms_cost(size: Int, parts: Int)      | `{size, plural, one {# character} other {# characters}}, {parts, plural, one {# SMS part} other {# SMS parts}}`
  costly(sign: Text)                   | `Because of “{sign}”, each part holds less than half as much.`
  costly_invisible                     | `Because of an invisible character, each part holds less than half as much.`
  costly_phone                         | `A phone number has no word on its line, so a mark keeps it in order. A word on that line would make the message cheaper.`

  // Versions and corrections.
  post(n: Int)                         | `Post version {n}`
  posted(n: Int)                       | `Version {n} is posted.`
  post_overtaken                       | `Another tab has just posted or changed this.`
  post_unsaved                         | `It couldn’t be saved, so it wasn’t posted.`
  needs_posting                        | `Post it again to export`
  changed_since(n: Int)                | `It has changed since version {n} was posted.`
  unchanged_since(n: Int)              | `It reads as version {n}, which is posted.`
  changes_since                        | `Changes since`
  version(n: Int)                      | `Version {n}`
  nothing_differs(n: Int)              | `Nothing differs from version {n}.`
  correction                           | `Correction`
  no_correction                        | `There’s no correction to send.`
  sent_anyway(n: Int)                  | `{n, plural, one {# poster-only line is} other {# poster-only lines are}} sent here, so that no change is left out.`
  correction_copied(language: Text)    | `The {language} correction is copied.`
  versions                             | `Versions`
  posted_at(day: Text, hour: Text)     | `posted {day} at {hour}`
}

pub Say is translated

pub fn page_language() -> Language {
  if locale.language() == "ar" { :arabic } else { :english }
}

pub fn language_name(language: Language) -> Text {
  match language {
    :english => say(:english)
    :arabic => say(:arabic)
  }
}

pub fn block_name(kind: BlockKind) -> Text {
  match kind {
    :heading => say(:heading)
    :schedule => say(:schedule)
    :address => say(:address)
    :checklist => say(:checklist)
  }
}

pub fn fact_kind_name(kind: FactKind) -> Text {
  match kind {
    :date => say(:date)
    :time => say(:time)
    :phone => say(:phone)
  }
}
