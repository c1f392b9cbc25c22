// The versions of a notice that have been posted, and where the notice stands against them.
import json { Json }
import time { Date, TimeOfDay }
import ./changes { Changes, has_changed }
import ./notice { Notice }
import ./review

// Its number is its place in the list, counting from 1. The date and time are the device's own, so
// they read the same in any time zone. `source` is the shelf's id for the notice that was posted,
// which keeps a copy's versions apart from its original's, however alike they are.
pub type Version {
  pub readonly notice: Notice,
  pub readonly date: Date,
  pub readonly time: TimeOfDay,
  source: Int,
}
  // No version has a stale line, even one that's read from a file.
  claim @notice.blocks.all(block => block.pairs().all(pair => pair.text == pair.confirmed))

pub Version is Json

pub fn Version.new(notice: Notice, date: Date, time: TimeOfDay, source: Int) -> Version {
  proved require review.is_ready(notice)

  Version { notice, date, time, source }
}

// Whether the notice reads just as its latest version does.
pub fn is_posted(notice: Notice, versions: [Version]) -> Bool {
  versions.last() is some(latest) and not has_changed(latest.notice, notice)
}

// Whether it may be exported.
pub fn is_final(notice: Notice, versions: [Version]) -> Bool {
  review.is_ready(notice) and (versions.is_empty() or is_posted(notice, versions))
}

// A notice as readers would get it now.
pub type Edition {
  pub readonly notice: Notice,
  pub readonly is_final: Bool,
  pub readonly version_count: Int,
  // The date of the latest version, if the notice reads as that does.
  pub readonly posted_on: Date?,
  // The number of the earlier version that it's compared with, and what has changed since that.
  pub readonly since: Int?,
  pub readonly changes: Changes?,
}
  claim @is_final == (review.is_ready(@notice) and (@version_count == 0 or @posted_on is not none))

// Unless an earlier version is `chosen`, it's compared with the one before.
pub fn Edition.new(notice: Notice, versions: [Version], chosen: Int? = none) -> Edition {
  claim result.notice == notice and result.version_count == versions.size
  claim result.is_final == is_final(notice, versions)

  // A number and a date only ever go on the words that were posted under them.
  claim result.posted_on
    == if versions.last() is some(latest) and not has_changed(latest.notice, notice) {
      some(latest.date)
    } else {
      none
    }

  // It's compared with an earlier version, if there is one.
  claim result.since
    == if chosen is some(number) and 1 <= number < result.number() {
      some(number)
    } else if result.number() > 1 {
      some(result.number() - 1)
    } else {
      none
    }

  claim result.changes
    == if result.since is some(number) {
      changes.compare(versions[number - 1].notice, notice)
    } else {
      none
    }

  posted_on = if is_posted(notice, versions) { versions.last()?.date } else { none }
  earlier = if posted_on is none { versions.size } else { versions.size - 1 }
  since = if chosen is some(number) and 1 <= number <= earlier { number } else { earlier }
  Edition {
    notice,
    is_final: review.is_ready(notice) and (versions.is_empty() or posted_on is not none),
    version_count: versions.size,
    posted_on,
    since: if since > 0 { since } else { none },
    changes: if since > 0 { changes.compare(versions[since - 1].notice, notice) } else { none },
  }
}

pub fn Edition.is_posted(self) -> Bool { @posted_on is not none }

// The number that it has, or else the one that it will get.
pub fn Edition.number(self) -> Int {
  if @is_posted() { @version_count } else { @version_count + 1 }
}

pub fn Edition.labels(self, id: Int) -> Bool { @changes is some(found) and found.labelled.has(id) }
