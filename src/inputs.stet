// What several routes read from a request.
import error
import server/owned

pub type Name = Text where 1 <= it.char_count() <= 100 and not it.is_blank()

// A list's `after` and `limit`, from the query string.
pub type Paging = owned.Wanted<100>

// How far a printer's or the mailroom's clock may be from the server's.
pub const clock_error = 5m

// Refuses a time from a clock that must be wrong. A reading from next year would make every true
// one look late until then.
pub fn check_recent(field: Str, at: Moment) {
  now = Clock.now()
  if at > now + clock_error or at < now - 24h * 365 {
    fail error.with_field(error.bad_request("must be within the last year"), field)
  }
}
