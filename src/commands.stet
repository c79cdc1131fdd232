// The requests that write. Each edits a draft of the State, which is discarded if it's rejected.
import ./protocol { Command }
import ./readings
import ./repairs { Repair }
import ./state { State }

// Returns the reply. `sender` is the name of the token that the command was sent with.
pub fn run(edit state: State, command: Command, sender: Str, now: Moment) -> Text {
  // The store's rule is proved from this, and needn't look into each command.
  claim identical(state.readings, (old state).readings)

  match command {
    :declare_site(name, kind) => state.layout.declare_site(name, kind)
    :declare_reach(name, reach) => state.layout.declare_reach(name, reach)
    :add_service(site, days) => state.layout.add_service(site, days)
    :enter_curve(site, since, curve) => state.enter_curve(site, since, curve)
    :enter_gauging(site, measured, gauging) => {
      readings.check_not_future(measured, now)
      return "OK {state.enter_gauging(site, measured, gauging).word}"
    }
    :enter_repair(site, from, until, flow, reason) => {
      if flow is not none { readings.check_not_future(until, now) }
      state.enter_repair(site, from, Repair { until, flow, manager: sender, reason })
    }
    :order_release(name, release) => state.order_release(name, release)
    :remove(entry) => state.remove(entry)
    :issue_key(site) => return "OK {state.issue_key(site)}"
  }

  "OK"
}
