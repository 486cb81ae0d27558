// The library ignores a query name that a handler doesn't read, so a misspelt one would get the
// answer to another question. This refuses it first, on every route.
import error
import url
import server/http
import ./access { Sender }

// The names that a read takes, by its route's pattern.
fn names_taken(pattern: Str) -> List<Str> {
  match pattern {
    "/accounts" => ["after", "limit"]
    "/companies" | "/mines" => ["on", "as_of", "after", "limit", "number"]
    "/inspections" => [
      "on", "as_of", "after", "limit", "status", "decision_id", "mine_id", "company_id",
    ]
    "/companies/:id/hazards" | "/companies/:id/parents" | "/decisions" | "/decisions/:id/releases"
      | "/entries" | "/mines/:id/citations" | "/mines/:id/hazards" | "/mines/:id/operators"
      | "/mines/:id/visits" | "/policies" => ["on", "as_of", "after", "limit"]
    else => ["on", "as_of"]
  }
}

// The usual order of refusals, with an unknown name just after the check of who is calling.
pub data KnownNamesOnly {}

pub KnownNamesOnly is http.Order<Sender> {
  fn answer(
    self,
    edit arrived: http.Arrived<Sender>,
    steps: http.OrderSteps<Sender>,
  ) -> http.Response {
    arrived.require_path()
    route = arrived.require_route()
    arrived.require_caller()

    taken: List<Str> = if route.writes { [] } else { names_taken(arrived.pattern(route)) }
    (_, query) = arrived.request().target().cut('?')
    if url.parse_query(query else "").first_where(param => not taken.has(param.name))
        is some(unknown) {
      fail error.with_field(
        error.bad_request("isn't a query name that this route takes", code: "unknown_name"),
        unknown.name,
      )
    }

    arrived.run(steps, route)
  }
}
