// A notice, and every way to change one. There's one list of blocks for both languages, so
// partners can't be reordered or removed apart.
import json { Json }
import ./digits { Numerals }
import ./facts { Fact, is_valid_name }
import ./language { Both, Language, texts }
import ./pair { Pair }
import ./wording

pub table BlockKind | english_title: Str | arabic_title: Str {
  heading           | ""                 | ""
  schedule          | "When"             | "الموعد"
  address           | "Where"            | "المكان"
  checklist         | "What to bring"    | "ما يجب إحضاره"
}

// A block goes by the id of its title.
pub data Block { kind: BlockKind, title: Pair, lines: List<Pair> }

pub fn Block.pairs(self) -> List<Pair> { [@title] + @lines }

pub type Ink = teal | blue | red | black

pub data Notice {
  facts: List<Fact>,
  blocks: List<Block> = [],
  numerals: Numerals = :eastern,
  ink: Ink = :teal,
}

pub Notice is Json

pub type Change =
  | write(id: Int, language: Language, text: Text)
  | confirm(id: Int, seen: Both<Text>)
  | add_block(BlockKind)
  | add_line(block: Int)
  // These two take a block or a line. With no `before`, it moves to the end.
  | move(id: Int, before: Int?)
  | remove(id: Int)
  | add_fact(Fact)
  | enter_fact(name: Text, entry: Text)
  | remove_fact(name: Text)
  | mention_in_both(id: Int, fact: Fact)
  | set_numerals(Numerals)
  | set_ink(Ink)

// Reads a draft's file, and returns none if it isn't one that the page could have written.
pub fn Notice.from_file(text: Str) -> Notice? {
  found = try json.try_decode<Notice>(text)
  ids = found.pairs().map(pair => pair.id)
  if Set.of(ids).size < ids.size or ids.any(id => u32.of(id) is none) { return none }

  var rebuilt = Notice { ..found, facts: [] }
  for fact in found.facts { rebuilt.apply(:add_fact(fact)) }
  if rebuilt == found { found } else { none }
}

pub fn Notice.pairs(self) -> List<Pair> { @blocks.flat_map(block => block.pairs()) }

// The first heading's title, if that has been written.
pub fn Notice.title(self, language: Language) -> Text? {
  heading = try @blocks.first_where(block => block.kind == :heading)
  if heading.title.is_blank_in(language) { return none }
  wording.finished(heading.title.text.get(language), language, @facts, @numerals)
}

pub fn Notice.file_name(self) -> Text { (@title(:english) else "Notice").first_chars(60) }

pub fn Notice.next_id(self) -> Int { (@pairs().map(pair => pair.id).max() else 0) + 1 }

pub fn Notice.is_free_name(self, name: Str) -> Bool {
  is_valid_name(name) and not @facts.any(fact => fact.is_named(name))
}

// How many lines mention the fact at this position, in either language.
pub fn Notice.uses_of(self, position: Size) -> Int {
  @pairs().count(
    pair => Language.all.any(
      language => wording.parse(pair.text.get(language), @facts).has(:mention(position))
    )
  )
}

// A change to something that has gone does nothing.
pub fn Notice.apply(edit self, change: Change) {
  match change {
    :write(id, language, text) => if edit @pair(id) is some(pair) { pair.write(language, text) }
    :confirm(id, seen) => if edit @pair(id) is some(pair) { pair.confirm(seen) }
    :add_block(kind) => @add_block(kind)
    :add_line(block) => @add_line(block)
    :move(id, before) => {
      move_before(edit @blocks, id, before, block => block.title.id)
      for edit block in @blocks { move_before(edit block.lines, id, before, line => line.id) }
    }
    :remove(id) => {
      @blocks.retain(block => block.title.id != id)
      for edit block in @blocks { block.lines.retain(line => line.id != id) }
    }
    :add_fact(fact) => if Language.all.all(it => @is_free_name(fact.names.get(it))) {
      @facts.push(fact)
    }
    :enter_fact(name, entry) => if edit @facts.first_where(it => it.is_named(name)) is some(fact) {
      fact.entry = entry
    }
    :remove_fact(name) => @facts.retain(fact => not fact.is_named(name))
    :mention_in_both(id, fact) => if edit @pair(id) is some(pair) {
      append_mention(edit pair, fact)
    }
    :set_numerals(numerals) => @numerals = numerals
    :set_ink(ink) => @ink = ink
  }
}

fn Notice.pair(self, id: Int) -> edit Pair? {
  for edit block in @blocks {
    if block.title.id == id { return block.title }
    for edit line in block.lines {
      if line.id == id { return line }
    }
  }

  none
}

fn Notice.add_block(edit self, kind: BlockKind) {
  id = @next_id()
  title = Pair.ready_made(id, texts(kind.english_title, kind.arabic_title))
  @blocks.push(Block { kind, title, lines: [Pair(id + 1)] })
}

fn Notice.add_line(edit self, block_id: Int) {
  line = Pair(@next_id())
  if edit @blocks.first_where(it => it.title.id == block_id) is some(block) {
    block.lines.push(line)
  }
}

fn append_mention(edit pair: Pair, fact: Fact) {
  for language in Language.all {
    longer = "{pair.text.get(language).trim()} {wording.mention_of(fact, language)}"
    pair.write(language, longer.trim())
  }
}

fn move_before<T>(edit items: List<T>, id: Int, before: Int?, id_of: fn(T) -> Int) {
  item = items.remove(items.find_where(it => id_of(it) == id) else return)
  items.insert(items.find_where(it => id_of(it) == before) else items.size, item)
}
