// No write is done with one of its inputs ignored. The library only refuses an unknown name in a
// body that it reads, so a handler that writes takes these for the rest of its request.
import error
import format
import json { Json }
import url
import server/http { Input }

// A query that has no names but T's.
pub data Query<T> { value: T }

pub Query<T: http.Query + Input + Owned> is Input {
  source = :query

  fn read(request: http.Request, name: Str) -> Query<T> {
    check_query(request, names_in<T>)
    Query { value: request.any_sent().read<T>(name) }
  }
}

const names_in<T: http.Query>: List<Str> = format.names_of<T, http.InQuery>()

pub type NoQuery {}

pub NoQuery is Input {
  source = :query

  fn read(request: http.Request, _name: Str) -> NoQuery {
    check_query(request, [])
    NoQuery {}
  }
}

fn check_query(request: http.Request, known: [Str]) {
  (_, query) = request.target().cut('?')
  params = url.parse_query(query else return)
  stray = params.first_where(param => not known.has(param.name)) else return
  fail error.with_field(
    error.bad_request("this route doesn't read it from the query", code: "unknown_name"),
    stray.name,
  )
}

// A body that's left out, or is `{}`.
pub type NoBody {}

data Empty is Json {}

pub NoBody is Input {
  source = :body

  fn read(request: http.Request, name: Str) -> NoBody {
    sent = request.any_sent()
    if not sent.body().is_empty() { _ = sent.read<Empty>(name) }
    NoBody {}
  }
}
