// Refuses a query parameter that its route doesn't take. The library would ignore it, and so carry
// out a request that its sender meant as something else, such as a dry run.
import error
import url
import server/http
import ./access { Caller }

// These are the fields of each handler's `http.Query` inputs.
fn parameters_of(method: Str, pattern: Str) -> List<Str> {
  if method is not "GET" | "HEAD" { return [] }
  match pattern {
    "/profiles" | "/models" => ["parent", "limit", "after"]
    "/accounts" | "/reorganizations" => ["limit", "after"]
    "/suggestions" => ["limit"]
    else => []
  }
}

// The library's usual order of refusals, with this one ahead of the route. A health check doesn't
// come here.
pub data OnlyKnown {}

pub OnlyKnown is http.Order<Caller> {
  fn answer(
    self,
    edit arrived: http.Arrived<Caller>,
    steps: http.OrderSteps<Caller>,
  ) -> http.Response {
    arrived.require_path()
    route = arrived.require_route()
    taken = parameters_of(route.method, arrived.pattern(route))
    (_, query) = arrived.request().target().cut('?')
    if url.parse_query(query else "").first_where(sent => not taken.has(sent.name))
        is some(unknown) {
      arrived.require_caller()  // As with an unknown field, 401 and 403 come first.
      refusal = error.bad_request("isn't a known parameter", code: "unknown_name")
      fail error.with_field(refusal, unknown.name)
    }

    arrived.run(steps, route)
  }
}
