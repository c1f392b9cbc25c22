// Works out what has changed for someone who read an earlier version of a notice.
import ./comparison { Comparison, has_other_words, is_cancelled }
import ./corrections {
  as_corrected, blocks_to_give, has_shared_lines, is_all_needed, lines_that_stand, needed_ids,
  removed_lines, tells_of,
}
import ./facts { Fact }
import ./language { Language }
import ./notice { Block, Notice }
import ./pair { Pair }
import ./readings {
  Reading, are_alike, are_alike_in_either, are_readings_of, readings, reads_like, says_in_either,
}
import ./wording

part change_claims

// There's one for both languages, so their corrections have the same lines.
pub type Changes {
  // The ids of the lines that the poster labels.
  pub readonly labelled: List<Int>,
  // The blocks that the correction gives, and the ids of the titles and lines that it needs to tell
  // of every change, whether or not they're poster only.
  pub readonly blocks: List<Block>,
  pub readonly needed: List<Int>,
  // The lines that no longer apply, and the facts as they were then.
  pub readonly removed: List<Pair>,
  pub readonly earlier_facts: List<Fact>,
}

pub fn Changes.sent(self) -> List<Block> {
  @blocks.filter_map(block => as_corrected(block, @needed))
}

// Both notices are read in the numerals of the earlier, so choosing others changes nothing.
pub fn has_changed(was: Notice, now: Notice) -> Bool {
  // Nothing has changed just if the blocks read the same, one for one.
  claim result
    == not (was.blocks.size == now.blocks.size
      and every at, block in now.blocks { reads_as(was, was.blocks[at], now, block) })

  not are_alike(readings(was, was.numerals), readings(now, was.numerals))
}

// change_claims.stet says what each of these claims means.
pub fn compare(was: Notice, now: Notice) -> Changes? {
  claim (result is none) == not has_changed(was, now)
  claim if result is some(found) { found.earlier_facts == was.facts }

  claim if result is some(found) { leaves_out_only_known_blocks(was, now, found) }
  claim if result is some(found) { leaves_out_no_moved_block(was, now, found) }
  claim if result is some(found) { needs_all_but_known_lines(was, now, found.needed) }
  claim if result is some(found) { needs_titles_of_moved_blocks(was, now, found.needed) }
  claim if result is some(found) { sends_unseen_words(was, now, found) }
  claim if result is some(found) { sends_changed_blocks(was, now, found) }
  claim if result is some(found) { labels_unseen_words(was, now, found) }
  claim if result is some(found) { accounts_for_every_old_line(was, now, found) }
  claim if result is some(found) { withdraws_cancelled_sessions(was, now, found) }
  claim if result is some(found) { withdraws_only_what_has_gone(was, now, found) }

  (earlier, later) = (readings(was, was.numerals), readings(now, was.numerals))
  if are_alike(earlier, later) { return none }

  compared = Comparison(earlier, later)
  standing = lines_that_stand(compared)
  blocks = blocks_to_give(compared, standing)
  needed = needed_ids(compared, standing)
  proof readings_stand_for_notices(was, compared.earlier, now, compared.later)
  proof needed_lines_tell_of_changes(was, now, compared, needed)
  proof shared_lines_stand(was, now, compared, standing)
  Changes {
    labelled: labels(compared),
    blocks,
    needed,
    removed: removed_lines(compared, blocks, needed),
    earlier_facts: was.facts,
  }
}

// The poster labels what's new or reads differently, or a block's title if its lines were only
// moved or removed.
fn labels(compared: Comparison) -> List<Int> {
  claim every reading in compared.later {
    every n, pair in reading.block.pairs() {
      result.has(pair.id) or any known in compared.earlier { known.words.has(reading.words[n]) }
    }
  }

  var ids = List<Int>()
  for at, reading in compared.later {
    match compared.states[at] {
      :new => ids.append(reading.block.ids())
      :edited(changed) if changed.rewritten.is_empty() => ids.push(reading.block.title.id)
      :edited(changed) => ids.extend(changed.rewritten)
      :unchanged => {}
    }
  }

  ids
}
