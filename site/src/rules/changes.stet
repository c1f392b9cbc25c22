// Works out what has changed for someone who read an earlier version of a notice.
import ./digits { Numerals }
import ./facts { Fact }
import ./language { Both, Language, for_both }
import ./notice { Block, BlockKind, Notice }
import ./pair { Pair }
import ./wording

part change_claims

// There's one for both languages, so their corrections have the same lines.
pub type Changes {
  // The ids of the lines that the poster labels.
  pub readonly labelled: List<Int>,
  // The blocks that the correction gives, and the ids of the titles and lines that it needs to tell
  // of every change, whether or not they're poster only.
  pub readonly blocks: List<Block>,
  pub readonly needed: List<Int>,
  // The lines that no longer apply, and the facts as they were then.
  pub readonly removed: List<Pair>,
  pub readonly earlier_facts: List<Fact>,
}

pub fn Changes.sent(self) -> List<Block> {
  @blocks.filter_map(block => block.as_sent(needed: @needed))
}

// A block as it reads. The first of its `words` are its title's.
type Reading { block: Block, words: List<Both<Text>> }
  claim @words.size == 1 + @block.lines.size

// Both notices are read in the numerals of the earlier, so choosing others changes nothing.
pub fn has_changed(was: Notice, now: Notice) -> Bool {
  // Nothing has changed just if the blocks read the same, one for one.
  claim result
    == not (was.blocks.size == now.blocks.size
      and every at, block in now.blocks { reads_as(was, was.blocks[at], now, block) })

  not are_alike(readings(was, was.numerals), readings(now, was.numerals))
}

// change_claims.stet says what each of these claims means.
pub fn compare(was: Notice, now: Notice) -> Changes? {
  claim (result is none) == not has_changed(was, now)
  claim if result is some(found) { found.earlier_facts == was.facts }

  claim if result is some(found) { leaves_out_only_known_blocks(was, now, found) }
  claim if result is some(found) { leaves_out_no_moved_block(was, now, found) }
  claim if result is some(found) { needs_all_but_known_lines(was, now, found) }
  claim if result is some(found) { needs_titles_of_moved_blocks(was, now, found) }
  claim if result is some(found) { sends_unseen_words(was, now, found) }
  claim if result is some(found) { sends_changed_blocks(was, now, found) }
  claim if result is some(found) { labels_unseen_words(was, now, found) }
  claim if result is some(found) { accounts_for_every_old_line(was, now, found) }
  claim if result is some(found) { withdraws_cancelled_sessions(was, now, found) }
  claim if result is some(found) { withdraws_only_what_has_gone(was, now, found) }

  (earlier, later) = (readings(was, was.numerals), readings(now, was.numerals))
  if are_alike(earlier, later) { return none }

  places = match_up(earlier, later, (a, b) => is_same_block(a.block, b.block), reads_like)
  standing = lines_that_stand(earlier, later)
  blocks = blocks_to_give(earlier, later, places, standing)
  needed = needed_ids(earlier, later, places, standing)
  proof readings_stand_for_notices(was, earlier, now, later, needed)
  Changes {
    labelled: labels(earlier, later, places),
    blocks,
    needed,
    removed: removed_lines(earlier, later, blocks, needed),
    earlier_facts: was.facts,
  }
}

fn readings(notice: Notice, numerals: Numerals) -> List<Reading> {
  claim are_readings_of(result, notice, numerals)

  notice.blocks.map(block => Reading {
    block,
    words: block.pairs().map(pair => words_of(pair, notice.facts, numerals)),
  })
}

spec fn are_readings_of(all: [Reading], notice: Notice, numerals: Numerals) -> Bool {
  all.size == notice.blocks.size and every at, reading in all {
    reading.block == notice.blocks[at]
      and reading.words.size == reading.block.pairs().size
      and every n, pair in reading.block.pairs() {
        reading.words[n] == words_of(pair, notice.facts, numerals)
      }
  }
}

fn words_of(pair: Pair, facts: [Fact], numerals: Numerals) -> Both<Text> {
  for_both(language => wording.finished(pair.text.get(language), language, facts, numerals))
}

fn are_alike(earlier: [Reading], later: [Reading]) -> Bool {
  earlier.map(it => (it.block.kind, it.words)) == later.map(it => (it.block.kind, it.words))
}

fn reads_like(a: Reading, b: Reading) -> Bool {
  a.block.kind == b.block.kind and a.words == b.words
}

fn is_same_block(a: Block, b: Block) -> Bool { a.kind == b.kind and a.title.id == b.title.id }

// Says where each of the later items was among the earlier, unless it's new. One that was removed
// and written again has a new id, so it's known by its words.
fn match_up<T>(
  earlier: [T],
  later: [T],
  is_same: fn(T, T) -> Bool,
  is_alike: fn(T, T) -> Bool,
) -> List<Int?> {
  claim result.size == later.size
  claim every found in result {
    if found is some(place) { 0 <= place < earlier.size }
  }

  var places = later.map(item => earlier.find_where(it => is_same(it, item)))
  for at, item in later {
    for place, it in earlier {
      if places[at] is not none { break }
      if is_alike(it, item) and not places.has(place) { places[at] = place }
    }
  }

  places
}

fn labels(earlier: [Reading], later: [Reading], places: [Int?]) -> List<Int> {
  claim every reading in later {
    every n, pair in reading.block.pairs() {
      result.has(pair.id) or any known in earlier { known.words.has(reading.words[n]) }
    }
  }

  var ids = List<Int>()
  for at, reading in later {
    match places[at] {
      none => ids.append(reading.block.pairs().map(pair => pair.id))
      some(place) => if not reads_like(earlier[place], reading) {
        ids.append(lines_to_label(earlier[place], reading))
      }
    }
  }

  ids
}

// The lines that are new or read differently, or the title if lines were only moved or removed.
fn lines_to_label(was: Reading, now: Reading) -> List<Int> {
  claim every at, pair in now.block.pairs() { result.has(pair.id) or was.words.has(now.words[at]) }

  (earlier, later) = (was.lines(), now.lines())
  places = match_up(earlier, later, (a, b) => a.id == b.id, (a, b) => a.words == b.words)
  var ids = List<Int>()
  for at, line in later {
    if places[at].map(place => earlier[place].words) != line.words { ids.push(line.id) }
  }

  if ids.is_empty() { [now.block.title.id] } else { ids }
}

data Line { id: Int, words: Both<Text> }

fn Reading.lines(self) -> List<Line> {
  pairs = @block.pairs()
  List.filled_by(pairs.size, at => Line { id: pairs[at].id, words: @words[at] })
}

// Whether it's a session that has gone, and hasn't just been merged into one other block.
fn is_cancelled(was: Reading, later: [Reading]) -> Bool {
  was.block.kind == :schedule
    and not later.any(it => is_same_block(was.block, it.block))
    and not later.any(it => was.words[1..].all(words => it.has_line_in_either(words)))
}

// The ids of the lines that other sessions share with a cancelled one. They're listed as no longer
// applying, so they have to be sent where they still do.
fn lines_that_stand(earlier: [Reading], later: [Reading]) -> List<Int> {
  claim every was in earlier {
    every reading in later {
      every at, line in reading.block.lines {
        if is_cancelled(was, later)
            and reading.block.kind == :schedule
            and was.has_line_in_either(reading.words[at + 1]) {
          result.has(line.id)
        }
      }
    }
  }

  cancelled = earlier.filter(was => is_cancelled(was, later))
  var ids = List<Int>()
  for reading in later {
    if reading.block.kind != :schedule { continue }
    for at, line in reading.block.lines {
      if cancelled.any(was => was.has_line_in_either(reading.words[at + 1])) { ids.push(line.id) }
    }
  }

  ids
}

fn blocks_to_give(
  earlier: [Reading],
  later: [Reading],
  places: [Int?],
  standing: [Int],
) -> List<Block> {
  proved require places.size == later.size
  claim every block in result {
    any reading in later { reading.block == block }
  }

  claim every at, reading in later {
    result.has(reading.block) or (places[at] is some(place) and reads_like(earlier[place], reading))
  }

  claim not is_reordered(places) or every reading in later { result.has(reading.block) }
  claim every reading in later {
    if reading.block.lines.any(line => standing.has(line.id)) { result.has(reading.block) }
  }

  var given = List<Reading>()
  for at, reading in later {
    invariant every i in 0..at {
      given.has(later[i]) or (places[i] is some(place) and reads_like(earlier[place], later[i]))
    }

    invariant every done in later[..at] {
      if done.block.lines.any(line => standing.has(line.id)) { given.has(done) }
    }

    is_known = places[at] is some(place) and reads_like(earlier[place], reading)
    if not is_known or reading.block.lines.any(line => standing.has(line.id)) {
      given.push(reading)
    }
  }

  needs_all = is_reordered(places) or any_goes_unmentioned(earlier, places, later, given)
  if needs_all { later.map(it => it.block) } else { given.map(it => it.block) }
}

fn is_reordered(places: [Int?]) -> Bool {
  claim result or every second, b in places {
    every first in 0..second {
      if places[first] is some(p) and b is some(q) { p < q }
    }
  }

  for at, place in places {
    if place is some(one) and places[..at].any(it => it is some(other) and other >= one) {
      return true
    }
  }

  false
}

// Whether a block was removed that the correction would say nothing of, since each of its lines is
// also in a block that stays. Gate 4 in Mafraq may go, and leave a gate 4 and a Mafraq.
fn any_goes_unmentioned(
  earlier: [Reading],
  places: [Int?],
  later: [Reading],
  given: [Reading],
) -> Bool {
  any_gone(earlier, places, reading => {
    goes_unlisted(reading, later) and not reading.words.all(words => says_in_either(given, words))
  })
}

// Whether nothing of a block that has gone is listed as removed.
fn goes_unlisted(gone: Reading, later: [Reading]) -> Bool {
  gone.words.all(words => says_in_either(later, words)) and not is_cancelled(gone, later)
}

// A removal that isn't listed only shows by what's missing, so nothing else may be missing then.
fn needed_ids(earlier: [Reading], later: [Reading], places: [Int?], standing: [Int]) -> List<Int> {
  proved require places.size == later.size
  claim every id in standing { result.has(id) }
  claim every at, reading in later {
    result.has(reading.block.title.id)
      or (places[at] is some(place) and reads_like(earlier[place], reading))
  }

  claim every at, reading in later {
    is_all_needed(reading.block, result)
      or (places[at] is some(place) and has_other_words(earlier[place], reading, result))
  }

  claim every second, b in places {
    result.has(later[second].block.title.id) or every first in 0..second {
      if places[first] is some(p) and b is some(q) { p < q }
    }
  }

  has_lost_a_block = any_gone(earlier, places, it => goes_unlisted(it, later))
  var ids: List<Int> = copy standing
  for at, reading in later {
    is_moved = has_moved(places, at)
    if is_moved { ids.push(reading.block.title.id) }
    needs_all = has_lost_a_block or (is_moved and needs_lines_to_be_known(reading, later))
    if not needs_all and places[at] is some(place) {
      ids.append(needed_lines(earlier[place], reading, later))
    } else {
      ids.append(reading.block.pairs().map(pair => pair.id))
    }
  }

  ids
}

// Whether it has only poster-only lines, and a title that another block has too. A heading would
// otherwise be sent as just that title.
fn needs_lines_to_be_known(reading: Reading, blocks: [Reading]) -> Bool {
  reading.block.lines.all(line => line.is_poster_only)
    and blocks.count(it => it.words[0] == reading.words[0]) > 1
}

// Of a block that differs, its title and the lines that are new, read differently or have moved, or
// all if a removal isn't listed.
fn needed_lines(was: Reading, now: Reading, blocks: [Reading]) -> List<Int> {
  claim has_other_words(was, now, result)
  claim reads_like(was, now) or result.has(now.block.title.id)

  if reads_like(was, now) { return [] }
  (earlier, later) = (was.lines(), now.lines())
  places = match_up(earlier, later, (a, b) => a.id == b.id, (a, b) => a.words == b.words)
  has_lost_a_line = any_gone(earlier, places, line => says_in_either(blocks, line.words))
  var ids: List<Int> = [now.block.title.id]
  for at, line in later {
    invariant every n in 0..at {
      ids.has(later[n].id)
        or (places[n] is some(q)
          and earlier[q].words == later[n].words
          and not has_moved(places, n))
    }

    is_known = places[at] is some(place) and earlier[place].words == line.words
    if has_lost_a_line or not is_known or has_moved(places, at) { ids.push(line.id) }
  }

  ids
}

// Whether this item has changed places with any other.
fn has_moved(places: [Int?], at: Int) -> Bool {
  claim result or every first in 0..at {
    if places[first] is some(p) and places[at] is some(q) { p < q }
  }

  place = places[at] else return false
  places[..at].any(it => it is some(other) and other >= place)
    or places[at + 1..].any(it => it is some(other) and other <= place)
}

fn any_gone<T>(earlier: [T], places: [Int?], is_wanted: fn(T) -> Bool) -> Bool {
  for place, item in earlier {
    if not places.has(place) and is_wanted(item) { return true }
  }

  false
}

// A line that was edited hasn't been removed, and is among the `given` blocks as it now reads.
fn removed_lines(
  earlier: [Reading],
  later: [Reading],
  given: [Block],
  needed: [Int],
) -> List<Pair> {
  claim every was in earlier {
    every at, pair in was.block.pairs() {
      result.has(pair) or says_in_either(later, was.words[at]) or any block in given {
        any line in block.pairs() { line.id == pair.id and needed.has(line.id) }
      }
    }
  }

  claim every was in earlier {
    if is_cancelled(was, later) {
      every pair in was.block.pairs() { result.has(pair) }
    }
  }

  claim every pair in result {
    any was in earlier {
      any at, known in was.block.pairs() {
        known == pair and (not says_in_either(later, was.words[at]) or is_cancelled(was, later))
      }
    }
  }

  var removed = List<Pair>()
  for was in earlier {
    if is_cancelled(was, later) {
      removed.append(was.block.pairs())
      continue
    }

    for at, pair in was.block.pairs() {
      is_given = needed.has(pair.id)
        and given.any(
          block => is_same_block(was.block, block) and block.pairs().any(it => it.id == pair.id)
        )
      if not is_given and not says_in_either(later, was.words[at]) { removed.push(pair) }
    }
  }

  removed
}

// Whether some title or line has these words, in either language.
fn says_in_either(blocks: [Reading], words: Both<Text>) -> Bool {
  blocks.any(block => block.words.any(it => are_alike_in_either(it, words)))
}

// The same, of the lines below one title.
fn Reading.has_line_in_either(self, words: Both<Text>) -> Bool {
  @words[1..].any(it => are_alike_in_either(it, words))
}

fn are_alike_in_either(a: Both<Text>, b: Both<Text>) -> Bool {
  a.english == b.english or a.arabic == b.arabic
}
