// The versions of a notice that have been posted, and where the notice stands against them.
import json { Json }
import time { Date, TimeOfDay }
import ./changes { has_changed }
import ./notice { Notice }
import ./review

// Its number is its place in the list, counting from 1. The date and time are the device's own, so
// they read the same in any time zone. `source` is the shelf's id for the notice that was posted,
// which keeps a copy's versions apart from its original's, however alike they are.
pub type Version {
  pub readonly notice: Notice,
  pub readonly date: Date,
  pub readonly time: TimeOfDay,
  source: Int,
}
  // No version has a stale line, even one that's read from a file.
  claim @notice.blocks.all(block => block.pairs().all(pair => pair.text == pair.confirmed))

pub Version is Json

pub fn Version.new(notice: Notice, date: Date, time: TimeOfDay, source: Int) -> Version {
  proved require review.is_ready(notice)

  Version { notice, date, time, source }
}

// Whether the notice reads just as its latest version does.
pub fn is_posted(notice: Notice, versions: [Version]) -> Bool {
  versions.last() is some(latest) and not has_changed(latest.notice, notice)
}

// Whether it may be exported.
pub fn is_final(notice: Notice, versions: [Version]) -> Bool {
  review.is_ready(notice) and (versions.is_empty() or is_posted(notice, versions))
}

// A notice as readers would get it now.
pub type Edition {
  pub readonly notice: Notice,
  pub readonly is_final: Bool,
  pub readonly version_count: Int,
  pub readonly is_posted: Bool,
}
  claim @is_final == (review.is_ready(@notice) and (@version_count == 0 or @is_posted))

pub fn Edition.new(notice: Notice, versions: [Version]) -> Edition {
  claim result.notice == notice and result.version_count == versions.size
  claim result.is_posted == is_posted(notice, versions)

  Edition {
    notice,
    is_final: is_final(notice, versions),
    version_count: versions.size,
    is_posted: is_posted(notice, versions),
  }
}
