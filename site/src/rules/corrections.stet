// The rules of a correction: which blocks it gives, when one is sent whole, and what it withdraws.
import ./comparison {
  Comparison, has_moved, has_other_words, is_cancelled, is_reordered, is_same_block,
}
import ./notice { Block }
import ./pair { Pair }
import ./readings { Reading, reads_like, says_in_either }

// The ids of the lines that other sessions share with a cancelled one. They're listed as no longer
// applying, so they have to be sent where they still do.
pub fn lines_that_stand(compared: Comparison) -> List<Int> {
  claim has_shared_lines(compared, result)

  cancelled = compared.blocks_that_are(:cancelled)
  var ids = List<Int>()
  for reading in compared.later {
    if reading.block.kind != :schedule { continue }
    for at, line in reading.block.lines {
      if cancelled.any(was => was.has_line_in_either(reading.words[at + 1])) { ids.push(line.id) }
    }
  }

  ids
}

// A correction gives each block that's new, has been edited or has a `standing` line. It gives them
// all if nothing less would show their new order, or that one has gone.
pub fn blocks_to_give(compared: Comparison, standing: [Int]) -> List<Block> {
  claim every block in result {
    any reading in compared.later { reading.block == block }
  }

  claim every at, reading in compared.later { result.has(reading.block) or is_known(compared, at) }
  claim not is_reordered(compared.places)
    or every reading in compared.later { result.has(reading.block) }
  claim every reading in compared.later {
    if reading.block.lines.any(line => standing.has(line.id)) { result.has(reading.block) }
  }

  var given = List<Reading>()
  for at, reading in compared.later {
    invariant every i in 0..at { given.has(compared.later[i]) or is_known(compared, i) }
    invariant every done in compared.later[..at] {
      if done.block.lines.any(line => standing.has(line.id)) { given.has(done) }
    }

    if compared.states[at] != :unchanged or reading.block.lines.any(line => standing.has(line.id)) {
      given.push(reading)
    }
  }

  needs_all = is_reordered(compared.places) or any_goes_unmentioned(compared, given)
  if needs_all { compared.later.map(it => it.block) } else { given.map(it => it.block) }
}

// Whether a block was removed that the correction would say nothing of, since each of its lines is
// also in a block that stays. Gate 4 in Mafraq may go, and leave a gate 4 and a Mafraq.
fn any_goes_unmentioned(compared: Comparison, given: [Reading]) -> Bool {
  compared.blocks_that_are(:unlisted)
    .any(gone => not gone.words.all(it => says_in_either(given, it)))
}

// What's sent of a block that's given. It's just what the full message has, unless that would leave
// out a title or a line that's `needed`, and then it's the whole block.
pub fn as_corrected(block: Block, needed: [Int]) -> Block? {
  // Nobody gets a fragment, such as hours with no day or a title with none of its lines.
  claim if result is some(sent) and sent != block {
    sent == Block { ..block, lines: block.lines.filter(line => not line.is_poster_only) }
      and (block.kind == :heading or not sent.lines.is_empty())
  }

  if block.lines.any(line => line.is_poster_only and needed.has(line.id)) { return block }
  if block.in_full_message() is some(usual) { return usual }
  if needed.has(block.title.id) { block } else { none }
}

// The ids of the titles and lines without which a change would go untold. They're the `standing`
// lines, and what's needed of each block.
pub fn needed_ids(compared: Comparison, standing: [Int]) -> List<Int> {
  claim every id in standing { result.has(id) }
  claim every at in 0..compared.later.size { tells_of(compared, at, result) }

  var ids: List<Int> = copy standing
  for at in 0..compared.later.size {
    invariant every done in 0..at { tells_of(compared, done, ids) }

    ids.append(needed_of(compared, at))
  }

  ids
}

fn needed_of(compared: Comparison, at: Int) -> List<Int> {
  claim tells_of(compared, at, result)

  block = compared.later[at].block
  is_moved = has_moved(compared.places, at)

  // A removal that isn't listed only shows by what's missing, so nothing else may be missing then.
  if compared.fates.has(:unlisted) { return block.ids() }

  // A heading would be sent as just its title, which wouldn't say which of two has moved.
  if is_moved and is_only_told_apart_on_the_poster(compared.later[at], compared.later) {
    return block.ids()
  }

  match compared.states[at] {
    :new => block.ids()
    // As above, but only this block's lines show what's missing.
    :edited(changed) if changed.has_unlisted_removal => block.ids()
    // The title stands for the block, which has to be sent even if it has only lost a line.
    :edited(changed) => [block.title.id] + changed.rewritten + changed.moved
    // Its title is enough to show where it now comes.
    :unchanged if is_moved => [block.title.id]
    :unchanged => []
  }
}

// Whether it has only poster-only lines, and a title that another block has too.
fn is_only_told_apart_on_the_poster(reading: Reading, blocks: [Reading]) -> Bool {
  reading.block.lines.all(line => line.is_poster_only)
    and blocks.count(it => it.words[0] == reading.words[0]) > 1
}

// What's listed as no longer applying: all of a cancelled session, and any other line whose words
// have gone. A line that was edited hasn't gone, and is among the `given` blocks as it now reads.
pub fn removed_lines(compared: Comparison, given: [Block], needed: [Int]) -> List<Pair> {
  claim every was in compared.earlier {
    every at, pair in was.block.pairs() {
      result.has(pair) or says_in_either(compared.later, was.words[at]) or any block in given {
        any line in block.pairs() { line.id == pair.id and needed.has(line.id) }
      }
    }
  }

  claim every was in compared.earlier {
    if is_cancelled(was, compared.later) {
      every pair in was.block.pairs() { result.has(pair) }
    }
  }

  claim every pair in result {
    any was in compared.earlier {
      any at, known in was.block.pairs() {
        known == pair
          and (not says_in_either(compared.later, was.words[at])
            or is_cancelled(was, compared.later))
      }
    }
  }

  var removed = List<Pair>()
  for place, was in compared.earlier {
    if compared.fates[place] == :cancelled {
      removed.append(was.block.pairs())
      continue
    }

    for at, pair in was.block.pairs() {
      is_given = needed.has(pair.id)
        and given.any(block => is_same_block(was.block, block) and block.ids().has(pair.id))
      if not is_given and not says_in_either(compared.later, was.words[at]) { removed.push(pair) }
    }
  }

  removed
}

// The rest is for the claims alone.

// Whether it has the id of each line that a session shares with a cancelled one.
pub spec fn has_shared_lines(compared: Comparison, ids: [Int]) -> Bool {
  every was in compared.earlier {
    every reading in compared.later {
      every at, line in reading.block.lines {
        if is_cancelled(was, compared.later)
            and reading.block.kind == :schedule
            and was.has_line_in_either(reading.words[at + 1]) {
          ids.has(line.id)
        }
      }
    }
  }
}

// Whether the later block that's `at` reads as the one that it was.
spec fn is_known(compared: Comparison, at: Int) -> Bool {
  compared.places[at] is some(place) and reads_like(compared.earlier[place], compared.later[at])
}

// The later block that's `at` has its title `needed` if it differs or has come before another, and
// any line that the block didn't have in that order.
pub spec fn tells_of(compared: Comparison, at: Int, needed: [Int]) -> Bool {
  reading = compared.later[at]
  has_kept_its_place = every first in 0..at {
    if compared.places[first] is some(p) and compared.places[at] is some(q) { p < q }
  }

  (needed.has(reading.block.title.id) or (is_known(compared, at) and has_kept_its_place))
    and (is_all_needed(reading.block, needed)
      or (compared.places[at] is some(place)
        and has_other_words(compared.earlier[place], reading, needed)))
}

pub spec fn is_all_needed(block: Block, needed: [Int]) -> Bool {
  every pair in block.pairs() { needed.has(pair.id) }
}
