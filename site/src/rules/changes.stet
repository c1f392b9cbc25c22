// Works out what has changed for someone who read an earlier version of a notice.
import ./digits { Numerals }
import ./facts { Fact }
import ./language { Both, for_both }
import ./notice { Block, BlockKind, Notice }
import ./pair { Pair }
import ./wording

// There's one for both languages, so their corrections have the same lines.
pub type Changes {
  // The ids of the lines that the poster labels.
  pub readonly labelled: List<Int>,
  // The blocks that the correction gives whole.
  pub readonly blocks: List<Block>,
  // The lines that no longer apply, and the facts as they were then.
  pub readonly removed: List<Pair>,
  pub readonly earlier_facts: List<Fact>,
}

// A block as it reads. The first of its `words` are its title's.
data Reading { block: Block, words: List<Both<Text>> }

// Both notices are read in the numerals of the earlier, so choosing others changes nothing.
pub fn has_changed(was: Notice, now: Notice) -> Bool {
  not are_alike(readings(was, was.numerals), readings(now, was.numerals))
}

pub fn compare(was: Notice, now: Notice) -> Changes? {
  (earlier, later) = (readings(was, was.numerals), readings(now, was.numerals))
  if are_alike(earlier, later) { return none }

  places = match_up(earlier, later, (a, b) => is_same_block(a.block, b.block), reads_like)
  var labelled = List<Int>(), differing = List<Reading>()
  for at, reading in later {
    if places[at] is some(place) {
      if reads_like(earlier[place], reading) { continue }
      labelled.append(lines_to_label(earlier[place], reading))
    } else {
      labelled.append(reading.block.pairs().map(pair => pair.id))
    }

    differing.push(reading)
  }

  needs_all = is_reordered(places) or any_goes_unmentioned(earlier, places, later, differing)
  blocks = if needs_all { now.blocks } else { differing.map(it => it.block) }
  removed = earlier.flat_map(reading => removed_from(reading, later, blocks))
  Changes { labelled, blocks, removed, earlier_facts: was.facts }
}

fn readings(notice: Notice, numerals: Numerals) -> List<Reading> {
  notice.blocks.map(block => Reading {
    block,
    words: block.pairs().map(pair => words_of(pair, notice.facts, numerals)),
  })
}

fn words_of(pair: Pair, facts: [Fact], numerals: Numerals) -> Both<Text> {
  for_both(language => wording.finished(pair.text.get(language), language, facts, numerals))
}

fn are_alike(earlier: [Reading], later: [Reading]) -> Bool {
  earlier.map(it => (it.block.kind, it.words)) == later.map(it => (it.block.kind, it.words))
}

fn reads_like(a: Reading, b: Reading) -> Bool {
  a.block.kind == b.block.kind and a.words == b.words
}

fn is_same_block(a: Block, b: Block) -> Bool { a.kind == b.kind and a.title.id == b.title.id }

// Says where each of the later items was among the earlier, unless it's new. One that was removed
// and written again has a new id, so it's known by its words.
fn match_up<T>(
  earlier: [T],
  later: [T],
  is_same: fn(T, T) -> Bool,
  is_alike: fn(T, T) -> Bool,
) -> List<Int?> {
  var places = later.map(item => earlier.find_where(it => is_same(it, item)))
  for at, item in later {
    for place, it in earlier {
      if places[at] is not none { break }
      if is_alike(it, item) and not places.has(place) { places[at] = place }
    }
  }

  places
}

// The lines that are new or read differently, or the title if lines were only moved or removed.
fn lines_to_label(was: Reading, now: Reading) -> List<Int> {
  (earlier, later) = (was.lines(), now.lines())
  places = match_up(earlier, later, (a, b) => a.id == b.id, (a, b) => a.words == b.words)
  var ids = List<Int>()
  for at, line in later {
    if places[at].map(place => earlier[place].words) != line.words { ids.push(line.id) }
  }

  if ids.is_empty() { [now.block.title.id] } else { ids }
}

data Line { id: Int, words: Both<Text> }

fn Reading.lines(self) -> List<Line> {
  pairs = @block.pairs()
  List.filled_by(pairs.size, at => Line { id: pairs[at].id, words: @words[at] })
}

fn is_reordered(places: [Int?]) -> Bool {
  for at, place in places {
    if place is some(one) and places[..at].any(it => it is some(other) and other >= one) {
      return true
    }
  }

  false
}

// Whether a block was removed that the correction would say nothing of, since each of its lines is
// also in a block that stays. A Tuesday afternoon may go, and leave a Tuesday and an afternoon.
fn any_goes_unmentioned(
  earlier: [Reading],
  places: [Int?],
  later: [Reading],
  differing: [Reading],
) -> Bool {
  for place, reading in earlier {
    if not places.has(place)
        and reading.words.all(words => has_words(later, words))
        and not reading.words.all(words => has_words(differing, words)) {
      return true
    }
  }

  false
}

// A line that was edited hasn't been removed, and is among the `given` blocks as it now reads.
fn removed_from(was: Reading, later: [Reading], given: [Block]) -> List<Pair> {
  var removed = List<Pair>()
  for at, pair in was.block.pairs() {
    is_given = given.any(
      block => is_same_block(was.block, block) and block.pairs().any(it => it.id == pair.id)
    )
    if not is_given and not has_words(later, was.words[at]) { removed.push(pair) }
  }

  removed
}

// Whether some line has these words, in either language.
fn has_words(blocks: [Reading], words: Both<Text>) -> Bool {
  blocks.any(
    block => block.words.any(it => it.english == words.english or it.arabic == words.arabic)
  )
}
