// The fields that requests have in common, and the limits on them.
import error
import unicode
import server/owned

// Reads a list's `after` and `limit` from the query string.
pub type Paging = owned.Wanted<1000>

pub type Name = Text
  where it.char_count() <= 200 and not unicode.trim(it).is_empty(),
    "must have 1 to 200 characters, and not be blank"

pub type Note = Text where it.char_count() <= 1000

pub const max_bottles_moved = 10_000  // In one movement.

// Each estate has these quotas, since a proposal works on the whole cellar at once.
pub const max_heirs = 100
pub const max_bottles = 200_000
pub const max_gifts = 20_000
pub const max_wines = 20_000

// Voided movements are kept, so this limits how fast an estate's records can grow. It's enough to
// undo every bottle's find and departure.
pub const max_voided_in_a_day = 2 * max_bottles

pub fn check_quota(wanted: Int, quota: Int, things: Literal) {
  if wanted > quota {
    fail error.conflict("an estate can have {quota} {things}", code: "over_quota")
  }
}
