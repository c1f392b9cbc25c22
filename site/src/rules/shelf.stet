// All the notices that an office has on this device.
import json { Json }
import time { Date, TimeOfDay }
import ./notice { Notice }
import ./review
import ./starters
import ./versions { Version, is_posted }

// The versions are kept beside the notice, where Undo and a copy don't reach.
pub data Filed { key id: Int, notice: Notice, versions: List<Version> = [] }

pub type Shelf { pub readonly notices: List<Filed>, pub last_used: Int, next_id: Int }
  // There's always a notice to show.
  claim @notices.size > 0

pub Shelf is Json

pub fn Shelf.new(take first: Notice) -> Shelf {
  Shelf { notices: [Filed { id: 1, notice: first }], last_used: 1, next_id: 2 }
}

// Falls back on the newest notice, if another tab has deleted this one.
pub fn Shelf.find(self, id: Int) -> Filed {
  @notices.first_where(filed => filed.id == id) else @notices[@notices.size - 1]
}

pub fn Shelf.change(edit self, id: Int, make_change: fn(edit Notice)) {
  // The other notices are left alone.
  claim @notices.size == (old @notices).size
  claim every at, filed in old @notices { filed.id == id or @notices[at] == filed }

  claim every at, filed in old @notices { @notices[at].versions == filed.versions }

  // No id comes free again, even by Undo.
  claim every at, filed in old @notices { @notices[at].notice.next_id() >= filed.notice.next_id() }

  position = @notices.find_where(filed => filed.id == id) else return
  edit notice = @notices[position].notice
  next_id = notice.next_id()
  make_change(edit notice)
  notice.retire_ids_below(next_id)
  @last_used = id
}

// Returns the new notice's id.
pub fn Shelf.add(edit self, take notice: Notice) -> Int {
  claim @notices == (old @notices) + [Filed { id: result, notice: old notice }]

  @notices.push(Filed { id: @next_id, notice })
  @next_id += 1
  @next_id - 1
}

// `seen` is the notice that the person read, which another tab may have changed or posted since.
pub fn Shelf.post(edit self, id: Int, seen: Notice, date: Date, time: TimeOfDay) -> Bool {
  spec earlier = old @notices

  // It's posted exactly when it's as it was seen, is ready, and doesn't read as its latest version.
  claim result
    == (earlier.first_where(filed => filed.id == id) is some(filed)
      and filed.notice == seen
      and review.is_ready(seen)
      and not is_posted(seen, filed.versions))
  claim result or identical(self, old self)

  // It gets one more version, and so does any notice that has the same ones.
  claim if result and earlier.find_where(filed => filed.id == id) is some(position) {
    every at, filed in earlier {
      if at == position
          or (filed.versions == earlier[position].versions and filed.versions.size > 0) {
        @notices[at].versions == filed.versions + [Version(seen, date, time, id)]
      }
    }
  }

  claim @notices.size == earlier.size and keeps(earlier, @notices)

  position = @notices.find_where(filed => filed.id == id) else return false
  filed = @notices[position]
  if filed.notice != seen or not review.is_ready(seen) or is_posted(seen, filed.versions) {
    return false
  }

  @give_versions(position, filed.versions + [Version(seen, date, time, id)])
  true
}

// A draft may be older than the notice here that it was saved from, and then gets its later
// versions.
pub fn Shelf.add_draft(edit self, take notice: Notice, versions: [Version]) -> Int {
  claim @notices.size == (old @notices).size + 1 and keeps(old @notices, @notices)
  claim keeps([Filed { id: result, notice: old notice, versions }], @notices[@notices.size - 1..])

  further = @notices.find_last_where(filed => leads_to(versions, filed.versions))
  known: List<Version> = if further is some(at) {
    copy @notices[at].versions
  } else {
    copy versions
  }

  id = @add(notice)
  @give_versions(@notices.size - 1, known)
  id
}

// A draft that's opened beside its original is the same notice to readers. So each gets the other's
// versions, or they could both post the next number.
fn Shelf.give_versions(edit self, position: Int, versions: [Version]) {
  next_id = versions.map(version => version.notice.next_id()).max() else return
  for at, edit filed in @notices {
    if at == position or leads_to(filed.versions, versions) {
      filed.versions = versions
      filed.notice.retire_ids_below(next_id)
    }
  }
}

fn leads_to(earlier: [Version], later: [Version]) -> Bool {
  0 < earlier.size < later.size and later[..earlier.size] == earlier
}

// The last notice makes way for a blank one.
pub fn Shelf.delete(edit self, id: Int) {
  // No other notice is lost or altered.
  claim every filed in old @notices { filed.id == id or @notices.has(filed) }

  position = @notices.find_where(filed => filed.id == id) else return
  if @notices.size == 1 { _ = @add(starters.blank()) }
  _ = @notices.remove(position)
}

// Each notice is as it was, and each of its versions is still there under its number.
spec fn keeps(earlier: [Filed], later: [Filed]) -> Bool {
  every at, was in earlier {
    later[at].id == was.id
      and later[at].notice
        == Notice { ..was.notice, lowest_free_id: later[at].notice.lowest_free_id }
      and every number, version in was.versions { later[at].versions.get(number) == version }
  }
}
