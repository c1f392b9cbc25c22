// The file in which a notice goes to a colleague, with its versions.
import format
import json { Json }
import ./notice { Notice }
import ./review
import ./versions { Version }

// The notice's fields are at the top, as they were before there were versions.
pub data Draft { notice: format.Flat<Notice>, versions: List<Version> = [] }
pub Draft is Json { is_saved = true }

pub fn to_file(notice: Notice, versions: [Version]) -> Text {
  json.encode(Draft { notice: format.Flat(notice), versions })
}

// Returns none if it isn't a file that the page could have written.
pub fn from_file(text: Str) -> (Notice, List<Version>)? {
  claim if result is some((notice, versions)) {
    notice.is_well_formed() and every version in versions {
      version.notice.is_well_formed() and review.is_ready(version.notice)
    }
  }

  found = try json.try_decode<Draft>(text)
  are_sound = found.versions.all(it => it.notice.is_well_formed() and review.is_ready(it.notice))
  if are_sound and found.notice.value.is_well_formed() {
    (found.notice.value, found.versions)
  } else {
    none
  }
}
