// Gets text ready to be searched for numbers. Every search begins here, so that they all agree on
// what's a dash and what's a range.
import ./groups { with_dashes }
import ./phone_ends { with_ends_marked }
import ./ranges { FigureRange, find_figure_ranges, without_figure_ranges }

// Whether a spaced dash after a whole Jordanian number stops the search, as in "079 555 0123 - 24".
// It has to for a search that decides where a phone number ends, and for no other.
pub type Ends = ends_marked | ends_unmarked

// A character has the same position in each of these as it had in the text.
pub data Prepared {
  // The text, with a hyphen for each underscore that's between two digits.
  dashed: List<Char>,
  ranges: List<FigureRange>,
  // What to search. It also has a bar, which no number crosses, in place of each character of those
  // ranges and each end that's marked.
  searched: List<Char>,
}

pub fn prepare(chars: [Char], ends: Ends) -> Prepared {
  // The claim that a plain number is found goes by this text, so nothing else may be hidden in it.
  spec with_hyphens = with_dashes(chars)
  spec unranged = without_figure_ranges(with_hyphens, find_figure_ranges(with_hyphens))
  claim result.searched == if ends == :ends_marked { with_ends_marked(unranged) } else { unranged }

  dashed = with_dashes(chars)
  ranges = find_figure_ranges(dashed)
  var searched = without_figure_ranges(dashed, ranges)
  if ends == :ends_marked { searched = with_ends_marked(searched) }
  Prepared { dashed, ranges, searched }
}
