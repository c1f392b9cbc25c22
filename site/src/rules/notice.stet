// A notice, and every way to change one. There's one list of blocks for both languages, so
// partners can't be reordered or removed apart.
import json { Json }
import ./digits { Numerals }
import ./facts { Fact, is_valid_name }
import ./language { Both, Language, texts }
import ./pair { Pair }
import ./wording

pub table BlockKind | english_title: Str | arabic_title: Str {
  heading           | ""                 | ""
  schedule          | "When"             | "الموعد"
  address           | "Where"            | "المكان"
  checklist         | "What to bring"    | "ما يجب إحضاره"
}

// A block goes by the id of its title.
pub data Block { kind: BlockKind, title: Pair, lines: List<Pair> }

pub fn Block.pairs(self) -> List<Pair> { [@title] + @lines }

pub fn Block.ids(self) -> List<Int> { [@title.id] + @lines.map(line => line.id) }

// What the full message has of the block, in either language. A title goes with its lines, unless
// it's a heading's or has none.
pub fn Block.in_full_message(self) -> Block? {
  lines = @lines.filter(line => not line.is_poster_only)
  is_sent = @kind == :heading or @lines.is_empty() or not lines.is_empty()
  if is_sent { Block { ..self, lines } } else { none }
}

pub type Ink = teal | blue | red | black

pub data Notice {
  facts: List<Fact>,
  blocks: List<Block> = [],
  numerals: Numerals = :eastern,
  ink: Ink = :teal,
  // The ids below this have been used, even if their lines have gone.
  lowest_free_id: Int = 1,
}

pub Notice is Json

pub type Change =
  | write(id: Int, language: Language, text: Text)
  | confirm(id: Int, seen: Both<Text>)
  | set_poster_only(id: Int, is_on: Bool)
  | add_block(BlockKind)
  | add_line(block: Int)
  // These two take a block or a line. With no `before`, it moves to the end.
  | move(id: Int, before: Int?)
  | remove(id: Int)
  | add_fact(Fact)
  | enter_fact(name: Text, entry: Text)
  | remove_fact(name: Text)
  | mention_in_both(id: Int, fact: Fact)
  | set_numerals(Numerals)
  | set_ink(Ink)

// Whether the page could have written it, which one from a file may not be.
pub fn Notice.is_well_formed(self) -> Bool {
  claim if result {
    every id: Int { @lines_with(id) <= 1 }
  }

  ids = @pairs().map(pair => pair.id)
  if Set.of(ids).size < ids.size or ids.any(id => u32.of(id) is none) { return false }
  if u32.of(@lowest_free_id) is none { return false }
  prove every id: Int { ids.count_of(id) <= 1 }
  prove every id: Int { ids.count_of(id) == @pairs().count(pair => pair.id == id) }

  var rebuilt = Notice { ..self, facts: [] }
  for fact in @facts { rebuilt.apply(:add_fact(fact)) }
  rebuilt == self
}

pub fn Notice.pairs(self) -> List<Pair> {
  claim result == @in_order()
  claim every id: Int { result.count(pair => pair.id == id) == @lines_with(id) }

  @blocks.flat_map(block => block.pairs())
}

// The first heading's title, if that has been written.
pub fn Notice.title(self, language: Language) -> Text? {
  heading = try @blocks.first_where(block => block.kind == :heading)
  if heading.title.is_blank_in(language) { return none }
  wording.finished(heading.title.text.get(language), language, @facts, @numerals)
}

pub fn Notice.file_name(self) -> Text { (@title(:english) else "Notice").first_chars(60) }

pub fn Notice.next_id(self) -> Int {
  claim @lines_with(result) == 0 and @lines_with(result + 1) == 0

  max((@pairs().map(pair => pair.id).max() else 0) + 1, @lowest_free_id)
}

// A new line mustn't get a removed one's id, or a correction would take it for an edit of that.
pub fn Notice.retire_ids_below(edit self, id: Int) {
  claim @next_id() >= id
  claim self == Notice { ..old self, lowest_free_id: @lowest_free_id }

  if @next_id() < id { @lowest_free_id = id }
}

pub fn Notice.is_free_name(self, name: Str) -> Bool {
  is_valid_name(name) and not @facts.any(fact => fact.is_named(name))
}

// How many lines mention the fact at this position, in either language.
pub fn Notice.uses_of(self, position: Size) -> Int {
  @pairs().count(
    pair => Language.all.any(
      language => wording.parse(pair.text.get(language), @facts).has(:mention(position))
    )
  )
}

// A change to something that has gone does nothing.
pub fn Notice.apply(edit self, change: Change) {
  spec earlier = old self

  // No line is lost or altered by a change to another.
  claim every block in earlier.blocks {
    every was in [block.title] + block.lines {
      change.rewrites(was.id)
        or change == :remove(was.id)
        or change == :remove(block.title.id)
        or @has_line(now => now == was)
    }
  }

  // An edit, a confirmation or a switch reaches the line that it names.
  claim if earlier.has_line(was => change.rewrites(was.id)) {
    @has_line(now => earlier.has_line(was => is_outcome(was, change, now)))
  }

  // Nothing else comes of a change, apart from a new line or block.
  claim @every_line(now => {
    is_new_line(change, now) or earlier.has_line(was => now == was or is_outcome(was, change, now))
  })

  // No wording passes as confirmed unless someone confirmed those very words on that line, or they
  // came with the page.
  claim @every_line(now => {
    now.text != now.confirmed
      or change == :confirm(now.id, now.text)
      or earlier.has_line(was => was.id == now.id and was.confirmed == now.text)
      or is_new_line(change, now)
  })

  // Lines keep their places, unless one is added, moved or removed.
  claim change is :add_block(_) | :add_line(_) | :move(_, _) | :remove(_)
    or (@blocks.size == earlier.blocks.size
      and every at, block in @blocks { block.has_outline_of(earlier.blocks[at]) })

  // A line that's removed is gone.
  claim if change is :remove(id) { @lines_with(id) == 0 }

  // Two lines never come to share an id, so a change names just one.
  claim every id: Int { @lines_with(id) <= max(earlier.lines_with(id), 1) }

  // Only a change to the facts alters one, and a new value goes to no fact but the one that's
  // named.
  claim change is :add_fact(_) | :enter_fact(_, _) | :remove_fact(_) or @facts == earlier.facts
  claim if change is :add_fact(fact) { @facts == earlier.facts or @facts == earlier.facts + [fact] }
  claim if change is :remove_fact(name) {
    @facts == earlier.facts.filter(fact => not fact.is_named(name))
  }

  claim if change is :enter_fact(name, entry) {
    @facts
      == if earlier.facts.find_where(fact => fact.is_named(name)) is some(at) {
        earlier.facts.with_item_at(at, Fact { ..earlier.facts[at], entry })
      } else {
        earlier.facts
      }
  }

  match change {
    :write(id, language, text) => if edit @pair(id) is some(pair) { pair.write(language, text) }
    :confirm(id, seen) => if edit @pair(id) is some(pair) { pair.confirm(seen) }
    :set_poster_only(id, is_on) => if edit @pair(id) is some(pair) { pair.is_poster_only = is_on }
    :add_block(kind) => @add_block(kind)
    :add_line(block) => @add_line(block)
    :move(id, before) => @move(id, before)
    :remove(id) => @remove(id)
    :add_fact(fact) => if Language.all.all(it => @is_free_name(fact.names.get(it))) {
      @facts.push(fact)
    }
    :enter_fact(name, entry) => if edit @facts.first_where(it => it.is_named(name)) is some(fact) {
      fact.entry = entry
    }
    :remove_fact(name) => @facts.retain(fact => not fact.is_named(name))
    :mention_in_both(id, fact) => if edit @pair(id) is some(pair) {
      append_mention(edit pair, fact)
    }
    :set_numerals(numerals) => @numerals = numerals
    :set_ink(ink) => @ink = ink
  }
}

fn Notice.move(edit self, id: Int, before: Int?) {
  claim every pair: Pair {
    @has_line(it => it == pair) == (old self).has_line(it => it == pair)
  }

  claim every other: Int { @lines_with(other) == (old self).lines_with(other) }
  claim @facts == old @facts

  move_before(edit @blocks, id, before, block => block.title.id)
  for edit block in @blocks { move_before(edit block.lines, id, before, line => line.id) }
}

fn Notice.remove(edit self, id: Int) {
  claim @blocks == (old @blocks)
    .filter(block => block.title.id != id)
    .map(block => Block { ..block, lines: block.lines.filter(line => line.id != id) })
  claim every other: Int { @lines_with(other) <= (old self).lines_with(other) }

  @blocks.retain(block => block.title.id != id)
  for edit block in @blocks { block.lines.retain(line => line.id != id) }
}

fn Notice.pair(self, id: Int) -> edit Pair? {
  for edit block in @blocks {
    if block.title.id == id { return block.title }
    for edit line in block.lines {
      if line.id == id { return line }
    }
  }

  none
}

fn Notice.add_block(edit self, kind: BlockKind) {
  id = @next_id()
  title = Pair.ready_made(id, texts(kind.english_title, kind.arabic_title))
  @blocks.push(Block { kind, title, lines: [Pair(id + 1)] })
}

fn Notice.add_line(edit self, block_id: Int) {
  line = Pair(@next_id())
  if edit @blocks.first_where(it => it.title.id == block_id) is some(block) {
    block.lines.push(line)
  }
}

fn append_mention(edit pair: Pair, fact: Fact) {
  for language in Language.all {
    longer = "{pair.text.get(language).trim()} {wording.mention_of(fact, language)}"
    pair.write(language, longer.trim())
  }
}

fn move_before<T>(edit items: List<T>, id: Int, before: Int?, id_of: fn(T) -> Int) {
  claim is_permutation(items, old items)

  item = items.remove(items.find_where(it => id_of(it) == id) else return)
  items.insert(items.find_where(it => id_of(it) == before) else items.size, item)
}

// The rest is for the claims alone.

// Each block's title, and then its lines.
pub spec fn Notice.in_order(self) -> [Pair] {
  @blocks.flat_map(block => [block.title] + block.lines)
}

spec fn Notice.has_line(self, is_wanted: fn(Pair) -> Bool) -> Bool {
  any block in @blocks {
    is_wanted(block.title) or any line in block.lines { is_wanted(line) }
  }
}

spec fn Notice.every_line(self, holds: fn(Pair) -> Bool) -> Bool {
  every block in @blocks {
    holds(block.title) and every line in block.lines { holds(line) }
  }
}

// How many lines have this id, titles included.
spec fn Notice.lines_with(self, id: Int) -> Int { @blocks.sum(block => block.lines_with(id)) }

spec fn Block.lines_with(self, id: Int) -> Int {
  (if @title.id == id { 1 } else { 0 }) + @lines.count(line => line.id == id)
}

spec fn Block.has_outline_of(self, other: Block) -> Bool {
  @kind == other.kind
    and @title.id == other.title.id
    and @lines.map(line => line.id) == other.lines.map(line => line.id)
}

spec fn Change.rewrites(self, id: Int) -> Bool {
  match self {
    :write(named, _, _) | :confirm(named, _) | :mention_in_both(named, _) => named == id
    :set_poster_only(named, _) => named == id
    else => false
  }
}

// A new line is empty, or is one of the page's own titles, and its switch is off.
spec fn is_new_line(change: Change, now: Pair) -> Bool {
  now.text == now.confirmed and not now.is_poster_only and match change {
    :add_line(_) => now.text == texts("", "")
    :add_block(kind) =>
      now.text == texts("", "") or now.text == texts(kind.english_title, kind.arabic_title)
    else => false
  }
}

// Whether the change names the line `was`, and should turn it into `now`.
spec fn is_outcome(was: Pair, change: Change, now: Pair) -> Bool {
  if not change.rewrites(was.id) or now.id != was.id { return false }
  kept = was.confirmed
  if change is :set_poster_only(_, is_on) {
    return now.is_poster_only == is_on and now.text == was.text and now.confirmed == kept
  }

  now.is_poster_only == was.is_poster_only and match change {
    :write(_, :english, text) => now.text == texts(text, was.text.arabic) and now.confirmed == kept
    :write(_, :arabic, text) => now.text == texts(was.text.english, text) and now.confirmed == kept
    :confirm(_, seen) if seen == was.text and not was.is_one_sided() =>
      now.text == seen and now.confirmed == seen
    :confirm(_, _) => now == was
    else => now.confirmed == kept
  }
}
