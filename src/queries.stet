// The requests that only read.
import ./protocol { Query }
import ./state { State }

// Returns the reply, which is a count of lines followed by those lines.
pub fn run(state: State, query: Query) -> Text {
  lines = match query {
    :sites => state.layout.all_sites().map(((name, site)) => "{site.kind.name} {name}")
  }

  var reply = "OK {lines.size}"
  for line in lines { reply.add("\n{line}") }
  reply
}
