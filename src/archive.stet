// The changes that each release made, as they were drafted. They're kept a few to a row, since a
// search of the disk copies the row that it ends at, even if it was looking for a price.
import server/store
import ./changes { Change, Changes }

// A release's number, and the position of the row's first change.
pub type Key = (Int, Int)

pub type Archive = store.Table<Key, Changes, store.OnDisk>

const part_size = 16

// The first version of the table had one row for each release. Those rows stay whole.
pub fn key_of_whole(number: Int) -> Key? { (number, 0) }

spec fn part_at(changes: [Change], at: Int) -> [Change] {
  changes[at..min(at + part_size, changes.size)]
}

// Whether the rows of a release are the parts of these changes, up to position `end`.
spec fn has_parts(archive: Archive, number: Int, changes: [Change], end: Int) -> Bool {
  every at: Int {
    if 0 <= at < min(end, changes.size) and at % part_size == 0 {
      archive.row((number, at)) is some(part) and part == part_at(changes, at)
    } else {
      archive.row((number, at)) is none
    }
  }
}

pub fn add(edit archive: Archive, number: Int, changes: Changes) {
  claim has_parts(archive, number, changes, changes.size)
  claim every key: Key {
    if key.0 != number { archive.row(key) == (old archive).row(key) }
  }

  claim every at: Int { (old archive).row((number, at)) is none }

  if archive.count_under(number) > 0 { panic("a release is only recorded once") }

  var at = 0
  while at < changes.size {
    invariant at >= 0 and at % part_size == 0 and has_parts(archive, number, changes, at)
    invariant every key: Key {
      if key.0 != number { archive.row(key) == (old archive).row(key) }
    }

    archive.insert((number, at), copy changes[at..min(at + part_size, changes.size)])
    at += part_size
  }
}

pub fn changes_of(archive: Archive, number: Int) -> List<Change> {
  // What was added reads back whole, and in order.
  claim every added: Changes {
    if has_parts(archive, number, added, added.size) { result == added }
  }

  var changes = List<Change>()
  loop {
    invariant every added: Changes {
      if has_parts(archive, number, added, added.size) {
        changes.size <= added.size
          and changes == added[..changes.size]
          and (changes.size % part_size == 0 or changes.size == added.size)
      }
    }

    changes.append(archive.get((number, changes.size)) else return changes)
  }
}
