// The values that many requests and replies share.
import json { Json }
import sql { Row }
import time { Date }
import server/owned
import ./rules/thresholds { Hours }

pub type Name = Text where not it.is_blank() and it.char_count() <= 200, "needs 1 to 200 characters"

pub type Prose = Text
  where not it.is_blank() and it.char_count() <= 5_000, "needs 1 to 5,000 characters"

// An official number, such as 46-01437. Numbers are compared exactly as they're written, so C-1 and
// C1 are two different ones.
pub type Number = Text
  where 1 <= it.size <= 64 and it.bytes.all(byte => byte is 'A'..='Z' | '0'..='9' | '-' | '/'),
    "needs 1 to 64 capital letters, digits, hyphens or slashes"

pub type Day = Date where it.year >= 1000, "must be in the year 1000 or later"

// What a visit took, or an order asks for. A team's hours are added together, so they may pass 24.
pub type HoursAtMine = Hours where 0 < it <= 10_000

// The reply to a request that adds something.
pub data Added is Json, Row { id: Int }

// A list's `after` and `limit`, from the query string.
pub type Paging = owned.Wanted<100>
