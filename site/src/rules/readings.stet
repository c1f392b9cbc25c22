// A notice's blocks as a reader gets them, with their facts filled in. Versions are compared by
// these, so that a fact's new value is a change, and retyping the same words isn't.
import ./digits { Numerals }
import ./facts { Fact }
import ./language { Both, for_both }
import ./notice { Block, Notice }
import ./pair { Pair }
import ./wording

// The first of its `words` are its title's.
pub type Reading { pub readonly block: Block, pub readonly words: List<Both<Text>> }
  claim @words.size == 1 + @block.lines.size

pub fn readings(notice: Notice, numerals: Numerals) -> List<Reading> {
  claim are_readings_of(result, notice, numerals)

  notice.blocks.map(block => Reading {
    block,
    words: block.pairs().map(pair => words_of(pair, notice.facts, numerals)),
  })
}

fn words_of(pair: Pair, facts: [Fact], numerals: Numerals) -> Both<Text> {
  for_both(language => wording.finished(pair.text.get(language), language, facts, numerals))
}

pub data Line { id: Int, words: Both<Text> }

pub fn Reading.lines(self) -> List<Line> {
  pairs = @block.pairs()
  List.filled_by(pairs.size, at => Line { id: pairs[at].id, words: @words[at] })
}

pub fn are_alike(earlier: [Reading], later: [Reading]) -> Bool {
  earlier.map(it => (it.block.kind, it.words)) == later.map(it => (it.block.kind, it.words))
}

pub fn reads_like(a: Reading, b: Reading) -> Bool {
  a.block.kind == b.block.kind and a.words == b.words
}

// Whether some title or line has these words, in either language.
pub fn says_in_either(blocks: [Reading], words: Both<Text>) -> Bool {
  blocks.any(block => block.words.any(it => are_alike_in_either(it, words)))
}

// The same, of the lines below one title.
pub fn Reading.has_line_in_either(self, words: Both<Text>) -> Bool {
  @words[1..].any(it => are_alike_in_either(it, words))
}

pub fn are_alike_in_either(a: Both<Text>, b: Both<Text>) -> Bool {
  a.english == b.english or a.arabic == b.arabic
}

// The rest is for the claims alone.

pub spec fn are_readings_of(all: [Reading], notice: Notice, numerals: Numerals) -> Bool {
  all.size == notice.blocks.size and every at, reading in all {
    reading.block == notice.blocks[at]
      and reading.words.size == reading.block.pairs().size
      and every n, pair in reading.block.pairs() {
        reading.words[n].english
            == wording.finished(pair.text.english, :english, notice.facts, numerals)
          and reading.words[n].arabic
            == wording.finished(pair.text.arabic, :arabic, notice.facts, numerals)
      }
  }
}
