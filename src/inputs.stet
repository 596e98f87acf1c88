// The library ignores a query parameter or a body that a handler doesn't read, and carries out the
// rest of the request. These refuse it instead.
import error
import url
import server/http

// Each caller's `admit` ends with this, so a route has no query parameters unless it's listed
// below.
pub fn check_query(request: http.Request) {
  query = request.target().cut('?').1 else return
  for param in url.parse_query(query) {
    if request.may_write() or not has_parameter(request.route(), param.name) {
      fail error.with_field(error.bad_request("isn't a query parameter of this route"), param.name)
    }
  }
}

// These are the fields of `fields.Paging` and `stock.Filter`.
fn has_parameter(route: Str, name: Str) -> Bool {
  is_paging = name is "after" | "limit"
  match route {
    "/estates/:estate_id/bottles" => is_paging or name is "wine_id" | "case_number" | "state"
    "/estates" | "/my/estates" | "/estates/:estate_id/gifts" | "/estates/:estate_id/heirs"
      | "/estates/:estate_id/members" | "/estates/:estate_id/movements"
      | "/estates/:estate_id/stock" | "/estates/:estate_id/wines" => is_paging
    else => false
  }
}

// A write that takes no body has this as an input.
pub type NoBody = http.Body where is_empty_object(it.bytes)

fn is_empty_object(body: [u8]) -> Bool {
  rest = body.trim().strip_prefix("\{") else return body.trim().is_empty()
  rest.trim() == "}".bytes
}
