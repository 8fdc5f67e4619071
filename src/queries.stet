// The library ignores a query parameter that a route doesn't take, which could hide a slip.
import error
import format
import url
import server/http

// Returns the parameters that a route reads into a T.
pub fn names_of<T: http.Query>() -> List<Str> { format.names_of<T, http.InQuery>() }

// Fails as a body's unknown field does, if the query has a parameter that isn't one of `known`.
pub fn check_names(request: http.Request, known: [Str]) {
  (_, query) = request.target().cut('?')
  for param in url.parse_query(query else "") {
    if not known.has(param.name) {
      unknown = error.bad_request("isn't a query parameter of this request", code: "unknown_name")
      fail error.with_field(unknown, param.name)
    }
  }
}
