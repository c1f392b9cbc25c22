// What `compare` promises, in terms of the two notices alone, and the lemmas that prove it. None of
// this is built into the page.
part of changes

// The blocks that are given are the notice's own, and a reader already has each of the others.
spec fn leaves_out_only_known_blocks(was: Notice, now: Notice, found: Changes) -> Bool {
  (every block in found.blocks { now.blocks.has(block) }) and every block in now.blocks {
    found.blocks.has(block) or any known in was.blocks { reads_as(was, known, now, block) }
  }
}

// No two of the blocks that aren't given have changed places.
spec fn leaves_out_no_moved_block(was: Notice, now: Notice, found: Changes) -> Bool {
  every second, b in now.blocks {
    every first in 0..second {
      found.blocks.has(now.blocks[first]) or found.blocks.has(b) or any q, known in was.blocks {
        reads_as(was, known, now, b)
          and any p in 0..q { reads_as(was, was.blocks[p], now, now.blocks[first]) }
      }
    }
  }
}

// What isn't needed of a block, the reader already has in one block, in the same order.
spec fn needs_all_but_known_lines(was: Notice, now: Notice, needed: [Int]) -> Bool {
  every block in now.blocks {
    is_all_needed(block, needed)
      or any known in was.blocks { has_the_rest(was, known, now, block, needed) }
  }
}

// No two blocks have changed places, unless the title of one is needed.
spec fn needs_titles_of_moved_blocks(was: Notice, now: Notice, needed: [Int]) -> Bool {
  every second, b in now.blocks {
    every first in 0..second {
      needed.has(now.blocks[first].title.id)
        or needed.has(b.title.id)
        or any q, known in was.blocks {
          has_the_rest(was, known, now, b, needed) and any p in 0..q {
            has_the_rest(was, was.blocks[p], now, now.blocks[first], needed)
          }
        }
    }
  }
}

// No switch keeps from a family the words that it hasn't seen.
spec fn sends_unseen_words(was: Notice, now: Notice, found: Changes) -> Bool {
  every block in now.blocks {
    every pair in block.pairs() {
      was_said_in_both(was, now, pair) or (found.blocks.has(block) and found.needed.has(pair.id))
    }
  }
}

// No switch keeps back a block that's new or reads differently, even if it has only lost a line.
spec fn sends_changed_blocks(was: Notice, now: Notice, found: Changes) -> Bool {
  every block in now.blocks {
    (found.blocks.has(block) and as_corrected(block, found.needed) is not none)
      or any known in was.blocks { reads_as(was, known, now, block) }
  }
}

// A line whose words the reader hasn't seen is labelled.
spec fn labels_unseen_words(was: Notice, now: Notice, found: Changes) -> Bool {
  every block in now.blocks {
    every pair in block.pairs() {
      found.labelled.has(pair.id) or was_said_in_both(was, now, pair)
    }
  }
}

// Nobody is left to go by a line that has gone. It's withdrawn, or given as it now reads, or its
// words are still there.
spec fn accounts_for_every_old_line(was: Notice, now: Notice, found: Changes) -> Bool {
  every block in was.blocks {
    every pair in block.pairs() {
      found.removed.has(pair)
        or is_still_said_in_either(was, pair, now)
        or any given in found.blocks {
          any line in given.pairs() { line.id == pair.id and found.needed.has(line.id) }
        }
    }
  }
}

// Nobody comes to a cancelled session, since all of it is withdrawn. Nor does anyone stay away
// from one that stands, since each line that it shares with the cancelled one is sent.
spec fn withdraws_cancelled_sessions(was: Notice, now: Notice, found: Changes) -> Bool {
  every known in was.blocks {
    if was_cancelled(was, known, now) {
      (every pair in known.pairs() { found.removed.has(pair) }) and every block in now.blocks {
        every line in block.lines {
          if block.kind == :schedule
              and any pair in known.lines { says_the_same_in_either(was, pair, now, line) } {
            found.blocks.has(block) and found.needed.has(line.id)
          }
        }
      }
    }
  }
}

// Nobody is told that a line no longer applies when it was never posted. Nor when it does apply,
// except as a part of a cancelled session.
spec fn withdraws_only_what_has_gone(was: Notice, now: Notice, found: Changes) -> Bool {
  every pair in found.removed {
    any block in was.blocks {
      block.pairs().has(pair)
        and (not is_still_said_in_either(was, pair, now) or was_cancelled(was, block, now))
    }
  }
}

spec fn reads_as(was: Notice, known: Block, now: Notice, block: Block) -> Bool {
  known.kind == block.kind
    and known.lines.size == block.lines.size
    and every at, pair in block.pairs() {
      every language: Language { says_the_same(was, known.pairs()[at], now, pair, language) }
    }
}

// Apart from what's `needed`, each line of the block reads as one of `known`, in the same order.
spec fn has_the_rest(was: Notice, known: Block, now: Notice, block: Block, needed: [Int]) -> Bool {
  every second, b in block.pairs() {
    needed.has(b.id) or any q, it in known.pairs() {
      says_the_same_in_both(was, it, now, b) and every first in 0..second {
        needed.has(block.pairs()[first].id) or any p in 0..q {
          says_the_same_in_both(was, known.pairs()[p], now, block.pairs()[first])
        }
      }
    }
  }
}

spec fn says_the_same_in_both(was: Notice, known: Pair, now: Notice, pair: Pair) -> Bool {
  says_the_same(was, known, now, pair, :english) and says_the_same(was, known, now, pair, :arabic)
}

spec fn is_still_said_in_either(was: Notice, known: Pair, now: Notice) -> Bool {
  any block in now.blocks {
    any pair in block.pairs() { says_the_same_in_either(was, known, now, pair) }
  }
}

spec fn says_the_same_in_either(was: Notice, known: Pair, now: Notice, pair: Pair) -> Bool {
  says_the_same(was, known, now, pair, :english) or says_the_same(was, known, now, pair, :arabic)
}

// It's a Schedule block that has gone, and each block that's left lacks one of its lines.
spec fn was_cancelled(was: Notice, known: Block, now: Notice) -> Bool {
  known.kind == :schedule and every block in now.blocks {
    (block.kind != :schedule or block.title.id != known.title.id) and any pair in known.lines {
      every line in block.lines { not says_the_same_in_either(was, pair, now, line) }
    }
  }
}

spec fn was_said_in_both(was: Notice, now: Notice, pair: Pair) -> Bool {
  any block in was.blocks {
    any known in block.pairs() {
      every language: Language { says_the_same(was, known, now, pair, language) }
    }
  }
}

spec fn says_the_same(
  was: Notice,
  known: Pair,
  now: Notice,
  pair: Pair,
  language: Language,
) -> Bool {
  wording.finished(known.text.get(language), language, was.facts, was.numerals)
    == wording.finished(pair.text.get(language), language, now.facts, was.numerals)
}

// The claims above speak of notices, and the code works on their readings. These say that the two
// agree.

proof fn readings_stand_for_notices(
  was: Notice,
  earlier: [Reading],
  now: Notice,
  later: [Reading],
) {
  require are_readings_of(earlier, was, was.numerals) and are_readings_of(later, now, was.numerals)
  claim every at, reading in later {
    every place, known in earlier {
      if reads_like(known, reading) { reads_as(was, was.blocks[place], now, now.blocks[at]) }
    }
  }

  claim every at, reading in later {
    every n, pair in now.blocks[at].pairs() {
      if any known in earlier { known.words.has(reading.words[n]) } {
        was_said_in_both(was, now, pair)
      }
    }
  }

  claim every place, known in earlier {
    every n, pair in was.blocks[place].pairs() {
      says_in_either(later, known.words[n]) == is_still_said_in_either(was, pair, now)
    }
  }

  claim every place, known in earlier {
    is_cancelled(known, later) == was_cancelled(was, was.blocks[place], now)
  }

  // The code and the claims agree on which lines two blocks share, and so on what was cancelled.
  prove every known in earlier {
    every reading in later { agree_on_shared_lines(was, known, now, reading) }
  } by {
    shared_words_are_shared_lines(was, known, now, reading)
  }
}

proof fn needed_lines_tell_of_changes(
  was: Notice,
  now: Notice,
  compared: Comparison,
  needed: [Int],
) {
  require are_readings_of(compared.earlier, was, was.numerals)
  require are_readings_of(compared.later, now, was.numerals)
  require every at in 0..compared.later.size { tells_of(compared, at, needed) }
  claim needs_all_but_known_lines(was, now, needed)
  claim needs_titles_of_moved_blocks(was, now, needed)
  claim every block in now.blocks {
    every pair in block.pairs() { was_said_in_both(was, now, pair) or needed.has(pair.id) }
  }

  prove every at, reading in compared.later {
    every place, known in compared.earlier {
      if has_other_words(known, reading, needed) {
        has_the_rest(was, was.blocks[place], now, now.blocks[at], needed)
      }
    }
  } by {
    other_words_are_the_rest(was, known, now, reading, needed)
  }
}

proof fn shared_lines_stand(was: Notice, now: Notice, compared: Comparison, standing: [Int]) {
  require are_readings_of(compared.earlier, was, was.numerals)
  require are_readings_of(compared.later, now, was.numerals)
  require has_shared_lines(compared, standing)
  claim every known in was.blocks {
    every block in now.blocks {
      every line in block.lines {
        if was_cancelled(was, known, now)
            and block.kind == :schedule
            and any pair in known.lines { says_the_same_in_either(was, pair, now, line) } {
          standing.has(line.id)
        }
      }
    }
  }

  proof readings_stand_for_notices(was, compared.earlier, now, compared.later)
  prove every place, known in was.blocks {
    every at, block in now.blocks {
      every n, line in block.lines {
        if any pair in known.lines { says_the_same_in_either(was, pair, now, line) } {
          compared.earlier[place].has_line_in_either(compared.later[at].words[n + 1])
        }
      }
    }
  }
}

proof fn other_words_are_the_rest(
  was: Notice,
  known: Reading,
  now: Notice,
  reading: Reading,
  needed: [Int],
) {
  require every n, pair in reading.block.pairs() {
    every q, it in known.block.pairs() {
      if known.words[q] == reading.words[n] { says_the_same_in_both(was, it, now, pair) }
    }
  }

  claim if has_other_words(known, reading, needed) {
    has_the_rest(was, known.block, now, reading.block, needed)
  }

  prove known.words.size == known.block.pairs().size
}

spec fn agree_on_shared_lines(was: Notice, known: Reading, now: Notice, reading: Reading) -> Bool {
  (every at, line in reading.block.lines {
    known.has_line_in_either(reading.words[at + 1])
      == any pair in known.block.lines { says_the_same_in_either(was, pair, now, line) }
  })
    and every n, pair in known.block.lines {
      reading.has_line_in_either(known.words[n + 1])
        == any line in reading.block.lines { says_the_same_in_either(was, pair, now, line) }
    }
}

proof fn shared_words_are_shared_lines(was: Notice, known: Reading, now: Notice, reading: Reading) {
  require every n, pair in known.block.lines {
    every at, line in reading.block.lines {
      are_alike_in_either(known.words[n + 1], reading.words[at + 1])
        == says_the_same_in_either(was, pair, now, line)
    }
  }

  claim agree_on_shared_lines(was, known, now, reading)
}
