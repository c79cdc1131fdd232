// wetland --listen HOST:PORT --gauges HOST:PORT [--data DIR] [--utc-offset +10:00]
//
// Collects river heights, and accounts for the water that a dam releases for wetlands. README.md
// has the protocol.
import cli
import net
import system
import tasks
import server/listener
import server/saved_state
import server/saved_state_disk
import ./access { Staff }
import ./calendar
import ./collector
import ./commands
import ./datagram
import ./readings
import ./state { State, database }
import ./talk

// There's one way in for readings, and one for commands, and each has its check.
claim never uses readings.Readings.record except [datagram.Signed.record_in]
claim never uses commands.run except [talk.respond]
claim never uses saved_state.Database.change except [collector.respond, talk.respond]

// A site's key is read only to check its datagrams.
claim never uses State.key_of except [datagram.verify, datagram.Signed.record_in]

data Options is cli.Cli {
  listen: net.Address,          // where managers and field crews connect, over TCP
  gauges: net.Address,          // where gauges send their readings, over UDP
  data: cli.File?,              // the folder that holds the records (data by default)
  utc_offset: Text = "+10:00",  // the time zone whose midnight begins a day
}

fn serve(options: Options, staff: Staff, utc_offset: Duration) {
  socket = net.listen_udp(options.gauges.host, options.gauges.port)
  address = options.listen
  has_listened = listener.serve(
    address.host,
    address.port,
    talk.options,
    port => Console.line("listening on {address.line_with_port(port)}"),
    connection => talk.handle_connection(edit connection, staff, utc_offset),
    talk.send_goodbye,
    background: () => {
      collector.serve(socket)
      if not tasks.is_canceled() {
        Log.line("the gauges' socket failed")
        tasks.quit(1)
      }
    },
  )
  if not has_listened { tasks.quit(1) }
}

// The exit code is 2 for a bad setting, 3 if the data is in use, 4 if it's damaged, and 1 for any
// other failure.
fn main() {
  system.private_file_modes()
  options = cli.read<Options>("wetland")
  utc_offset = calendar.parse_offset(options.utc_offset)
    else fail cli.invalid("wetland", "--utc-offset is written as +09:30")
  staff = Staff.from_env()
  data: Path = options.data?.path() else "data"
  with saved_state.Store = saved_state_disk.open_in(database, data) {
    database.upkeep().run(() => serve(options, staff, utc_offset))
  }
}
