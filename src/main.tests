// These tests run the real main on a simulated network, disk and clock.
import server/scenarios { checkpoint, power_loss, send_sigterm, set_disk_fault, start, write_bytes }

with scenarios

fn with_server(scenario: fn()) {
  scenarios.run(main, settings: ["--listen", "127.0.0.1:8090"], scenario)
}

// Sends a request on the named connection, which stays open. Returns the reply, which is empty if
// there wasn't one.
fn send(connection: Str, request: Str) -> Text {
  write_bytes(connection, "{request}\n", 10s).bytes().utf8_lossy().trim_end()
}

test "a confirmed write survives a power failure" {
  with_server(() => {
    expect send("before", "DAM burrendong") == "OK"
    power_loss()
    start([])
    expect send("after", "SITES") == "OK 1\ndam burrendong"
  })
}

test "a write that can't be saved is refused, and isn't visible" {
  with_server(() => {
    set_disk_fault(:full)
    expect send("manager", "DAM burrendong").starts_with("ERR down")
    expect send("manager", "SITES") == "OK 0"

    set_disk_fault(:ok)
    expect send("manager", "DAM burrendong") == "OK"
  })
}

test "a line that isn't a command closes the connection, and the lines after it aren't run" {
  with_server(() => {
    reply = write_bytes("stranger", "HELLO\nDAM burrendong\n", 1s)
    expect reply.bytes().starts_with("ERR unknown") and reply.is_closed()
    expect send("manager", "DAM Burrendong").starts_with("ERR bad_name")
    expect send("manager", "SITES") == "OK 0"
  })
}

test "a shutdown doesn't wait for an idle client" {
  with_server(() => {
    expect send("manager", "SITES") == "OK 0"
    since = checkpoint()
    send_sigterm()
    expect since.exit_codes() == [0] and checkpoint().at - since.at < 1000
  })
}
