// Records that take effect on a day, and last until another takes over.
import time { Date }

pub trait Dated {
  starts_on(self) -> Date
  entry_id(self) -> Int
}

// The later start wins. Of two that start on one day, the later entry corrects the earlier.
fn supersedes<T: Dated>(record: T, other: T) -> Bool {
  record.starts_on() > other.starts_on()
    or (record.starts_on() == other.starts_on() and record.entry_id() > other.entry_id())
}

// The records may be in any order.
pub fn in_force<T: Dated + Copy + Equal>(records: [T], day: Date) -> T? {
  claim (result is none) == every record in records { record.starts_on() > day }
  claim if result is some(found) { records.has(found) and found.starts_on() <= day }
  claim if result is some(found) {
    every other in records {
      other.starts_on() > day
        or other.starts_on() < found.starts_on()
        or (other.starts_on() == found.starts_on() and other.entry_id() <= found.entry_id())
    }
  }

  // Even a tie is settled the same way on every day.
  claim if result is some(found) {
    any at in 0..records.size {
      records[at] == found
        and every other in records[..at] { other.starts_on() > day or supersedes(found, other) }
    }
  }

  var latest: T? = none
  for record in records {
    if record.starts_on() > day { continue }
    if latest is some(best) and not supersedes(record, best) { continue }
    latest = record
  }

  latest
}

pub fn in_order_of_entry<T: Dated + Copy + Key>(records: Set<T>) -> List<T> {
  claim every record in records { result.has(record) }
  claim every record in result { records.has(record) }
  claim result.all_distinct(record => record)
  claim every at in 1..result.size { result[at - 1].entry_id() <= result[at].entry_id() }

  records.keys().sorted_by(record => record.entry_id())
}

// The record in force stays the same until another starts.
pub proof fn only_a_start_changes_it<T: Dated + Copy + Equal>(
  records: [T],
  first: Date,
  last: Date,
) {
  require first <= last, every record in records { not (first < record.starts_on() <= last) }
  claim in_force(records, first) == in_force(records, last)
}

// `after` has the records of `before`, in any order, and any others start after that day. No two
// are the same entry.
pub spec fn only_adds_later<T: Dated + Copy + Equal>(before: [T], after: [T], day: Date) -> Bool {
  (every record in before { after.has(record) })
    and (every record in after { before.has(record) or record.starts_on() > day })
    and every record in after {
      every other in after {
        if other.entry_id() == record.entry_id() { other == record }
      }
    }
}
