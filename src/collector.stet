// Receives the gauges' datagrams, and acknowledges each once its readings are on disk.
import error
import net
import tasks
import ./datagram { Signed }
import ./rejection { Rejection }
import ./state { change, database }

const max_datagram_size = 1_400  // This fits in one packet on most links. A longer one is dropped.

data Received { sender: net.Peer, bytes: List<u8> }

// Runs until it's canceled, or the socket fails.
pub fn serve(socket: net.Socket) {
  tasks.workers<Received>(
    limits: tasks.request_limits,
    () => receive(socket),
    received => {
      // If the reply is lost, the gauge sends its readings again.
      if respond(received.bytes) is some(reply) { _ = Udp.reply(socket, received.sender, reply) }
    },
  )
}

fn receive(socket: net.Socket) -> tasks.Next<Received> {
  var bytes = List<u8>()
  match Udp.receive(socket, edit bytes, max_datagram_size) {
    :ok(_, sender) => :ok(Received { sender, bytes })
    :refused | :timed_out => :not_yet
    :closed | :canceled | :malformed => :done
  }
}

// A sender's address can be forged. So a datagram that isn't signed gets no reply, and any reply is
// shorter than its datagram, which makes the server useless for flooding someone else.
fn respond(bytes: [u8]) -> Text? {
  // **Acknowledging.** It says OK only once the change that records the readings has been saved.
  claim if result is some(reply) and reply.starts_with("OK") {
    change returned _ and Signed.record_in returned _
  }

  signed = try datagram.verify(database.state(), bytes)
  verdict = change((state, now) => {
    signed.record_in(edit state, now)
    "OK"
  }) catch e {
    match e {
      Rejection(reason) => "ERR {reason.name}"
      error.Error(failure) => {
        Log.line("the store failed: {failure}")
        "ERR {Rejection.down.name}"
      }
    }
  }

  "{verdict} {signed.label()}\n"
}
