// Handles one TCP connection. A write gets its reply only once it's safely on disk, and a read sees
// only what's on disk.
import error
import net
import server/listener
import server/store
import ./access { Member, Staff }
import ./calendar { Calendar }
import ./commands
import ./protocol
import ./queries
import ./rejection { Rejection }
import ./state { change, database }

const max_line_size = 4_096

pub const options: listener.Options = listener.Options {
  idle_timeout: 10m,
  request_read_timeout: 1m,
  shutdown_timeout: 4s,
  memory_per_connection: 2 << 20,  // This fits a long listing.
}

pub fn handle_connection(edit connection: listener.Connection, staff: Staff, utc_offset: Duration) {
  // Each request has the name and the role that its connection signed in with.
  claim before respond(member, _, _) {
    last Staff.sign_in returned signed_in and signed_in == member
  }

  connection.mark_idle()
  login = connection.read_line(max_line_size)
  member = staff.sign_in(connection.socket, protocol.parse_login(login)) catch reason {
    return connection.send("{reason.reply()}\n")
  }

  connection.send("OK {member.role.name}\n")
  loop {
    connection.mark_idle()  // A shutdown doesn't wait for a connection that is between requests.
    line = connection.read_line(max_line_size)
    reply = respond(member, line, utc_offset) catch e {
      match e {
        // The client may be speaking another protocol, so its later lines mustn't run as commands.
        Rejection(:unknown) => return connection.send("{Rejection.unknown.reply()}\n")
        Rejection(reason) => reason.reply()
        error.Error(failure) => {
          Log.line("the store failed: {failure}")
          Rejection.down.reply()
        }
      }
    }

    connection.send("{reply}\n")
  }
}

fn respond(member: Member, line: [u8], utc_offset: Duration) -> Text {
  // **Permissions.** A crew can only enter and remove gaugings.
  claim before commands.run(_, command, _, _) {
    member.role is :manager or command is :enter_gauging(_, _, _) | :remove(:gauging(_, _))
  }

  claim before commands.run(_, _, sender, _) { sender == member.name }

  match protocol.parse(line) {
    :query(query) => {
      calendar = Calendar { utc_offset, now: Clock.now() }
      store.read_state(database.state(), state => queries.run(state, query, calendar))
    }
    :command(command) => {
      if not member.role.may_run(command) { fail Rejection.forbidden }
      change((state, now) => commands.run(edit state, command, member.name, now))
    }
  }
}

pub fn send_goodbye(socket: net.Conn, reason: listener.EndReason) {
  match reason {
    :full => _ = Net.write(socket, "{Rejection.busy.reply()}\n")
    :too_long => _ = Net.write(socket, "ERR long a line may have {max_line_size} bytes\n")
    :draining | :idle | :stopped(_) | :closed | :aborted => {}
  }
}
