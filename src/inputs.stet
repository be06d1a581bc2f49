// What several routes read from a request.
import server/owned

pub type Name = Text where 1 <= it.char_count() <= 100 and not it.is_blank()

// A list's `after` and `limit`, from the query string.
pub type Paging = owned.Wanted<100>
