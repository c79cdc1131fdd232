// Handles one TCP connection. A write gets its reply only once it's safely on disk, and a read sees
// only what's on disk.
import error
import net
import server/listener
import ./commands
import ./protocol
import ./queries
import ./rejection { Rejection }
import ./state { change, database }

const max_line_size = 4_096

pub const options: listener.Options = listener.Options {
  idle_timeout: 10m,
  request_read_timeout: 1m,
  shutdown_timeout: 4s,
}

pub fn handle_connection(edit connection: listener.Connection) {
  loop {
    connection.mark_idle()  // A shutdown doesn't wait for a connection that is between requests.
    line = connection.read_line(max_line_size)
    reply = respond(line) catch e {
      match e {
        // The client may be speaking another protocol, so its later lines mustn't run as commands.
        Rejection(:unknown) => return connection.send("{Rejection.unknown.reply()}\n")
        Rejection(reason) => reason.reply()
        error.Error(failure) => {
          Log.line("the store failed: {failure}")
          "ERR down the records can't be reached, so try again"
        }
      }
    }

    connection.send("{reply}\n")
  }
}

fn respond(line: [u8]) -> Text {
  match protocol.parse(line) {
    :query(query) => queries.run(database.state(), query)
    :command(command) => change(state => commands.run(edit state, command))
  }
}

pub fn send_goodbye(socket: net.Conn, reason: listener.EndReason) {
  match reason {
    :full => _ = Net.write(socket, "ERR busy there are too many connections\n")
    :too_long => _ = Net.write(socket, "ERR long a line may have {max_line_size} bytes\n")
    :draining | :idle | :stopped(_) | :closed | :aborted => {}
  }
}
