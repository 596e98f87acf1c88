// The library ignores a query parameter or a body that a handler doesn't read, and carries out the
// rest of the request. These refuse it instead.
import error
import format
import url
import server/http
import ./fields
import ./stock

// Each caller's `admit` ends with this, so a route has no query parameters unless it's listed
// below.
pub fn check_query(request: http.Request) {
  query = request.target().cut('?').1 else return
  for param in url.parse_query(query) {
    if request.may_write() or not has_parameter(request.route(), param.name) {
      fail error.with_field(error.bad_request("isn't a query parameter of this route"), param.name)
    }
  }
}

const paging = format.names_of<fields.Paging, http.InQuery>()
const bottle_filters = format.names_of<stock.Filter, http.InQuery>()

fn has_parameter(route: Str, name: Str) -> Bool {
  match route {
    "/estates/:estate_id/bottles" => paging.has(name) or bottle_filters.has(name)
    "/estates" | "/my/estates" | "/estates/:estate_id/gifts" | "/estates/:estate_id/heirs"
      | "/estates/:estate_id/members" | "/estates/:estate_id/movements"
      | "/estates/:estate_id/stock" | "/estates/:estate_id/wines" => paging.has(name)
    else => false
  }
}

// A write that takes no body has this as an input.
pub type NoBody = http.Body where is_empty_object(it.bytes)

fn is_empty_object(body: [u8]) -> Bool {
  rest = body.trim().strip_prefix("\{") else return body.trim().is_empty()
  rest.trim() == "}".bytes
}
