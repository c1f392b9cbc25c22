// Matches up the blocks and lines of two versions, and says what has become of each. The labels and
// the correction both go by this.
import ./notice { Block }
import ./readings { Reading, reads_like, says_in_either }

// How a block of the later version stands against the earlier.
pub type State = new | unchanged | edited(Edit)

pub data Edit {
  // The ids of the title and lines that are new or read differently.
  rewritten: List<Int>,
  // The ids of those that have changed places with another.
  moved: List<Int>,
  // Whether it has lost a line that can't be listed as removed, since its words are still a line.
  has_unlisted_removal: Bool,
}

// What has become of a block of the earlier version.
pub type Fate =
  // It's still there, or else some of it is listed as removed.
  | ordinary
  // It's a session that has gone, and all of it is listed.
  | cancelled
  // It has gone, but none of it can be listed, since all of its words are still lines.
  | unlisted

pub type Comparison {
  pub readonly earlier: List<Reading>,
  pub readonly fates: List<Fate>,
  pub readonly later: List<Reading>,
  pub readonly states: List<State>,
  // Where each of the later blocks was among the earlier, unless it's new.
  pub readonly places: List<Int?>,
}
  claim @fates.size == @earlier.size and @states.size == @later.size and @places.size == @later.size
  claim every place, was in @earlier { (@fates[place] == :cancelled) == is_cancelled(was, @later) }
  claim every found in @places {
    if found is some(place) { 0 <= place < @earlier.size }
  }
  claim every at, state in @states {
    state == :new or (@places[at] is some(place) and describes(state, @earlier[place], @later[at]))
  }

pub fn Comparison.new(take earlier: List<Reading>, take later: List<Reading>) -> Comparison {
  claim result.earlier == earlier and result.later == later

  places = match_up(earlier, later, (a, b) => is_same_block(a.block, b.block), reads_like)
  fates = List.filled_by(earlier.size, at => fate_of(earlier[at], places.has(at), later))
  states = List.filled_by(later.size, at => match places[at] {
    none => State.new
    some(place) => state_of(earlier[place], later[at], later)
  })

  Comparison { earlier, fates, later, states, places }
}

pub fn Comparison.blocks_that_are(self, fate: Fate) -> List<Reading> {
  claim every place, was in @earlier {
    if @fates[place] == fate { result.has(was) }
  }

  var found = List<Reading>()
  for place, was in @earlier {
    if @fates[place] == fate { found.push(was) }
  }

  found
}

fn fate_of(was: Reading, is_kept: Bool, later: [Reading]) -> Fate {
  claim (result == :cancelled) == is_cancelled(was, later)

  if is_cancelled(was, later) { return :cancelled }
  is_unlisted = not is_kept and was.words.all(words => says_in_either(later, words))
  if is_unlisted { :unlisted } else { :ordinary }
}

// Whether it's a session that has gone, and hasn't just been merged into one other block.
pub fn is_cancelled(was: Reading, later: [Reading]) -> Bool {
  was.block.kind == :schedule
    and not later.any(it => is_same_block(was.block, it.block))
    and not later.any(it => was.words[1..].all(words => it.has_line_in_either(words)))
}

fn state_of(was: Reading, now: Reading, blocks: [Reading]) -> State {
  claim describes(result, was, now)

  if reads_like(was, now) { return :unchanged }
  (earlier, later) = (was.lines(), now.lines())
  places = match_up(earlier, later, (a, b) => a.id == b.id, (a, b) => a.words == b.words)
  var rewritten = List<Int>(), moved = List<Int>(), has_unlisted_removal = false
  for at, line in later {
    invariant every n in 0..at {
      rewritten.has(later[n].id) or (places[n] is some(q) and earlier[q].words == later[n].words)
    }

    invariant every n in 0..at { moved.has(later[n].id) or not has_moved(places, n) }

    is_known = places[at] is some(place) and earlier[place].words == line.words
    if not is_known { rewritten.push(line.id) }
    if has_moved(places, at) { moved.push(line.id) }
  }

  for place, line in earlier {
    has_unlisted_removal = not places.has(place) and says_in_either(blocks, line.words)
    if has_unlisted_removal { break }
  }

  :edited(Edit { rewritten, moved, has_unlisted_removal })
}

pub fn is_same_block(a: Block, b: Block) -> Bool { a.kind == b.kind and a.title.id == b.title.id }

// Says where each of the later items was among the earlier, unless it's new. One that was removed
// and written again has a new id, so it's known by its words.
fn match_up<T>(
  earlier: [T],
  later: [T],
  is_same: fn(T, T) -> Bool,
  is_alike: fn(T, T) -> Bool,
) -> List<Int?> {
  claim result.size == later.size
  claim every found in result {
    if found is some(place) { 0 <= place < earlier.size }
  }

  var places = later.map(item => earlier.find_where(it => is_same(it, item)))
  for at, item in later {
    for place, it in earlier {
      if places[at] is not none { break }
      if is_alike(it, item) and not places.has(place) { places[at] = place }
    }
  }

  places
}

// Whether this item has changed places with any other.
pub fn has_moved(places: [Int?], at: Int) -> Bool {
  claim result or every first in 0..at {
    if places[first] is some(p) and places[at] is some(q) { p < q }
  }

  place = places[at] else return false
  places[..at].any(it => it is some(other) and other >= place)
    or places[at + 1..].any(it => it is some(other) and other <= place)
}

pub fn is_reordered(places: [Int?]) -> Bool {
  claim result or every second, b in places {
    every first in 0..second {
      if places[first] is some(p) and b is some(q) { p < q }
    }
  }

  for at, place in places {
    if place is some(one) and places[..at].any(it => it is some(other) and other >= one) {
      return true
    }
  }

  false
}

// The rest is for the claims alone.

spec fn describes(state: State, was: Reading, now: Reading) -> Bool {
  match state {
    :new => false
    :unchanged => reads_like(was, now)
    :edited(changed) => has_other_words(was, now, changed.rewritten + changed.moved)
      and every at, pair in now.block.pairs() {
        changed.rewritten.has(pair.id) or was.words.has(now.words[at])
      }
  }
}

// Apart from what's `needed`, each line of the reading has the words of one of `known`, in the same
// order.
pub spec fn has_other_words(known: Reading, reading: Reading, needed: [Int]) -> Bool {
  every second, b in reading.block.pairs() {
    needed.has(b.id) or any q, words in known.words {
      words == reading.words[second] and every first in 0..second {
        needed.has(reading.block.pairs()[first].id)
          or any p in 0..q { known.words[p] == reading.words[first] }
      }
    }
  }
}
