// The values that many requests and replies share.
import json { Json }
import sql { Row }
import server/owned

pub type Name = Text where not it.is_blank() and it.char_count() <= 200, "needs 1 to 200 characters"

// The reply to a request that adds something.
pub data Added is Json, Row { id: Int }

// A list's `after` and `limit`, from the query string.
pub type Paging = owned.Wanted<100>
