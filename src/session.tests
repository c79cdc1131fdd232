// Helpers for the tests that send requests straight to a State, with no server.
import ./commands
import ./protocol
import ./queries
import ./rejection { Rejection }
import ./state { State }

// Returns the reply, which for a rejection is just "ERR" and its name.
pub fn ask(edit state: State, line: Str) -> Text {
  respond(edit state, line) catch Rejection(reason) { "ERR {reason.name}" }
}

fn respond(edit state: State, line: Str) -> Text {
  match protocol.parse(line) {
    :query(query) => queries.run(state, query)
    :command(command) => {
      var draft = copy state
      reply = commands.run(edit draft, command)
      state = draft
      reply
    }
  }
}

// Runs each line of a script, and expects them all to be accepted.
pub fn run(edit state: State, script: Str) {
  for line in script.lines() { expect ask(edit state, line).starts_with("OK") }
}

pub fn state_after(script: Str) -> State {
  var state = State.new()
  run(edit state, script)
  state
}
