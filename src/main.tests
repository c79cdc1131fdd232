// These tests run the real main on a simulated network, disk and clock.
import server/scenarios {
  checkpoint, power_loss, send_sigterm, set_disk_fault, start, udp_connect_to, write_bytes,
}
import ./rejection { Rejection }
import ./rivers { Fault, no_fault }
import ./session { sign, steady_message }
import ./state { Key }

with scenarios

const manager_token = "manager-token-0123456789"
const second_manager_token = "second-manager-token-0123456789"
const crew_token = "crew-token-0123456789"

// Starts the server, and signs in the connection named "manager".
fn with_server(scenario: fn()) {
  settings = [
    "--listen",
    "127.0.0.1:8090",
    "--gauges",
    "127.0.0.1:8091",
    "MANAGER_TOKENS=ann:{manager_token},cy:{second_manager_token}",
    "CREW_TOKENS=bo:{crew_token}",
  ]
  scenarios.run(main, settings: settings.map(it => it[..]), () => {
    sign_in("manager")
    scenario()
  })
}

fn sign_in(connection: Str) {
  expect send(connection, "LOGIN {manager_token}") == "OK manager"
}

// Sends a request on the named connection, which stays open. Returns the reply, which is empty if
// there wasn't one.
fn send(connection: Str, request: Str) -> Text {
  write_bytes(connection, "{request}\n", 10s).bytes().utf8_lossy().trim_end()
}

fn issue_key(site: Str) -> Key { Key(send("manager", "KEY {site}").trim_prefix("OK ")) }

// Declares the site "dam", and returns its key.
fn set_up_dam() -> Key {
  expect send("manager", "DAM dam") == "OK"
  issue_key("dam")
}

fn send_datagram(gauge: Str, datagram: Str) -> Text {
  udp_connect_to(gauge, 8091)
  write_bytes(gauge, datagram, 10s).bytes().utf8_lossy().trim_end()
}

test "a confirmed write survives a power failure" {
  with_server(() => {
    expect send("manager", "DAM burrendong") == "OK"
    power_loss()
    start([])
    sign_in("after")
    expect send("after", "SITES") == "OK 1\nDAM burrendong"
  })
}

test "a write that can't be saved is refused, and isn't visible" {
  with_server(() => {
    set_disk_fault(:full)
    expect send("manager", "DAM burrendong").starts_with("ERR down")
    expect send("manager", "SITES") == "OK 0"

    set_disk_fault(:ok)
    expect send("manager", "DAM burrendong") == "OK"
  })
}

test "a line that isn't a command closes the connection, and the lines after it aren't run" {
  with_server(() => {
    sign_in("stranger")
    reply = write_bytes("stranger", "HELLO\nDAM burrendong\n", 1s)
    expect reply.bytes().starts_with("ERR unknown") and reply.is_closed()
    expect send("manager", "DAM Burrendong").starts_with("ERR bad_name")
    expect send("manager", "SITES") == "OK 0"
  })
}

test "a line may have 4,096 bytes, and a longer one closes the connection" {
  with_server(() => {
    expect send("manager", "DAM top".pad_end(4_096)) == "OK"
    reply = write_bytes("manager", "{"DAM top".pad_end(4_097)}\n", 10s)
    expect reply.bytes() == "ERR long a line may have 4096 bytes\n" and reply.is_closed()
  })
}

test "a shutdown doesn't wait for an idle client" {
  with_server(() => {
    expect send("manager", "SITES") == "OK 0"
    since = checkpoint()
    send_sigterm()
    expect since.exit_codes() == [0] and checkpoint().at - since.at < 1000
  })
}

fn has_folder(name: Str) -> Bool {
  scenarios.main_host().edit_disk(disk => disk.is_folder(name))
}

// A simulated machine begins with a folder named data, so this asks for another.
test "a bad setting is explained, and the server exits with 2 before it makes a data folder" {
  (variable, flag, message) = each(
    ("", "--utc-offset 10", "--utc-offset is written as +09:30"),
    ("CREW_TOKENS=bo:{manager_token}", "", "CREW_TOKENS: has a manager's token"),
  )
  flags = "--listen 127.0.0.1:8090 --gauges 127.0.0.1:8091 --data records"
  scenarios.run(main, autostart: false, settings: ["MANAGER_TOKENS=ann:{manager_token}"], () => {
    outcome = scenarios.run_command("{variable} {flags} {flag}")
    expect outcome.exit_code == 2 and outcome.stderr.contains(message)
    expect not has_folder("records")

    start(flags.words().map(word => Text(word)))
    expect has_folder("records")
  })
}

test "nothing runs without a valid token" {
  with_server(() => {
    first_line = each("SITES", "LOGIN", "LOGIN {manager_token}x", "DAM burrendong")
    reply = write_bytes("stranger", "{first_line}\nDAM burrendong\n", 10s)
    expect reply.bytes() == "{Rejection.login.reply()}\n" and reply.is_closed()
    expect send("manager", "SITES") == "OK 0"
  })
}

test "a field crew can read and add gaugings, but can't change the river" {
  with_server(() => {
    expect send("crew", "LOGIN {crew_token}") == "OK crew"
    for request in [
      "DAM dam",
      "REACH a dam 1 1",
      "CURVE dam 2020-01-01T00:00:00Z 0:0 1:1",
      "KEY dam",
      "REMOVE CURVE dam 2020-01-01T00:00:00Z",
      "REMOVE RELEASE spring",
      "REMOVE SITE dam",
      "SERVICE pump 2020-03-01 2020-03-09",
      "REMOVE SERVICE pump 2020-03-01",
      "RELEASE spring dam 2020-03-01 2020-03-09 100",
      "WITHDRAW dam 2020-01-01T00:00:00Z 2020-01-02T00:00:00Z x",
      "ESTIMATE pump 2020-01-01T00:00:00Z 2020-01-02T00:00:00Z 1 x",
      "REMOVE WITHDRAWAL dam 2020-01-01T00:00:00Z",
      "REMOVE ESTIMATE pump 2020-01-01T00:00:00Z",
    ] {
      expect send("crew", request).starts_with("ERR forbidden")
    }

    expect send("crew", "SITES") == "OK 0"
    expect send("manager", "DAM dam") == "OK"
    expect send("crew", "GAUGING dam 2020-01-01T00:00:00Z 1 1") == "OK no-curve"
    expect send("crew", "REMOVE GAUGING dam 2020-01-01T00:00:00Z") == "OK"
  })
}

test "a gauge is answered only if it signs, and a datagram is kept whole or not at all" {
  with_server(() => {
    key = set_up_dam()
    first = "dam 2020-01-01T00:00:00Z"
    second = "2020-01-01T00:15:00Z"
    expect send_datagram("stranger", "{first} 9 {"0".repeat(64)}") == ""
    expect send_datagram("gauge", sign(key, "{first} 1")) == "OK {first}"
    expect send_datagram("gauge", sign(key, "dam {second} 2 2020-01-01T00:00:00Z 3"))
      == "ERR conflict dam {second}"
    expect send_datagram("gauge", sign(key, "{first} 1 {second} 4")) == "OK {first}"
  })
}

test "a datagram may have 1,400 bytes, and a longer one is dropped" {
  with_server(() => {
    key = set_up_dam()
    (first, second) = ("2025-10-01T00:00:00Z", "2025-10-01T03:00:00Z")
    longest = sign(key, "dam {first} 1".pad_end(1_335))
    too_long = sign(key, "dam {second} 1".pad_end(1_336))
    expect longest.size == 1_400 and too_long.size == 1_401
    expect send_datagram("gauge", longest) == "OK dam {first}"
    expect send_datagram("gauge", too_long) == ""
    expect send("manager", "FLOWS dam {first} 2025-10-02T00:00:00Z")
      == "OK 1\n{first} 1.000 - no-curve"
  })
}

test "of two values that arrive at once for the same time, just one is acknowledged" {
  with_server(() => {
    key = set_up_dam()
    label = "dam 2020-01-01T00:00:00Z"
    replies = simulate(only: [], () => {
      tasks.map_index(2, i => send_datagram("gauge-{i}", sign(key, "{label} {i}")))
    })

    expect replies.sorted() == ["ERR conflict {label}", "OK {label}"]
  })
}

// This runs many times, each with a crash, a power loss or a disk fault at a different point.
test "whatever fails, an acknowledged reading is kept, and one that's sent again is kept once" {
  with_server(() => {
    label = "dam 2020-01-01T00:00:00Z"
    datagram = sign(set_up_dam(), "{label} 1 2020-01-01T00:15:00Z 2")
    request = "FLOWS dam 2020-01-01T00:00:00Z 2020-01-02T00:00:00Z"
    both = "OK 2\n2020-01-01T00:00:00Z 1.000 - no-curve\n2020-01-01T00:15:00Z 2.000 - no-curve"
    reply = simulate(() => send_datagram("gauge", datagram))

    sign_in("reader")
    listing = send("reader", request)
    expect listing == both or (listing == "OK 0" and reply != "OK {label}")

    expect send_datagram("gauge-again", datagram) == "OK {label}"
    power_loss()
    start([])
    sign_in("after")
    expect send("after", request) == both
  })
}

test "when two managers order the same days at once, both succeed" {
  with_server(() => {
    _ = set_up_dam()
    for i in 0..2 { sign_in("manager-{i}") }
    orders = [0, 1].map(i => "RELEASE r{i} dam 2020-03-01 2020-03-09 100.000")
    replies = simulate(only: [], () => tasks.map_index(2, i => send("manager-{i}", orders[i])))

    expect replies == ["OK", "OK"]
    expect send("manager", "RELEASES") == "OK 2\n{orders.join("\n")}"
  })
}

test "when two managers withdraw overlapping periods at once, one succeeds, under their own name" {
  with_server(() => {
    _ = set_up_dam()
    sign_in("ann")
    expect send("cy", "LOGIN {second_manager_token}") == "OK manager"
    names = ["ann", "cy"]
    periods = [1, 2].map(day => "2020-01-0{day}T00:00:00Z 2020-01-09T00:00:00Z")
    replies = simulate(only: [], () => {
      tasks.map_index(2, i => send(names[i], "WITHDRAW dam {periods[i]} gate log"))
    })

    expect replies.sorted()
      == ["ERR overlap the site has another repair of that kind in that period", "OK"]
    first = if replies[0] == "OK" { 0 } else { 1 }
    expect send("manager", "REPAIRS dam")
      == "OK 1\nwithdrawal {periods[first]} - {names[first]} gate log"
  })
}

fn expect_ok(script: Str) {
  for line in script.lines() { expect send("manager", line) == "OK" }
}

// Gives a site the curve in README.md's example, and returns its key.
fn equip(site: Str) -> Key {
  expect_ok("CURVE {site} 2025-01-01T00:00:00+10:00 0:0 1:100 2:500")
  issue_key(site)
}

fn send_readings(key: Key, message: Str) {
  expect send_datagram(message, sign(key, message)).starts_with("OK")
}

test "a gauge's days of service bring back the reports from before it was added" {
  with_server(() => {
    expect_ok("""
      DAM burrendong
      REACH macquarie burrendong 24 1
      TRIBUTARY creek macquarie 0 1
      WETLAND marsh macquarie 300
      RELEASE spring burrendong 2025-10-01 2025-10-01 400
      """)
    send_readings(equip("burrendong"), steady_message("burrendong", "2025-10-01", "1.75"))
    send_readings(equip("creek"), steady_message("creek", "2025-10-02", "1"))
    send_readings(equip("marsh"), steady_message("marsh", "2025-10-02", "1.8"))
    example = """
      total released=400.000 delivered=320.000 pumped=0.000 passed=0.000 lost=80.000 unverified=0.000 travelling=0.000 estimated=0.000
      dam burrendong release=400.000 marked=0.000 all=400.000 beyond=0 gaps=0 estimated=0.000 filled=0
      reach macquarie lost=80.000 unverified=0.000 travelling=0.000
      tributary creek release=0.000 marked=0.000 all=100.000 beyond=0 gaps=0 estimated=0.000 filled=0
      wetland marsh release=320.000 marked=0.000 all=420.000 beyond=0 gaps=0 estimated=0.000 filled=0 days=1 from=2025-10-02 marked_days=0 days_with_estimates=1
      """
    expect send("manager", "REPORT spring") == "OK 5\n{example}"

    expect_ok("GAUGE town macquarie")
    key = equip("town")
    send_readings(key, "town 2026-01-15T00:00:00+10:00 1")
    expect send("manager", "REPORT spring").contains(" unverified=400.000 ")

    expect_ok("SERVICE town 2026-01-01 2099-12-31")
    expect send("manager", "SERVICE burrendong 2026-01-01 2099-12-31")
      == Rejection.wrong_kind.reply()
    restored = "OK 6\n{example}\ngauge town release=0.000 marked=0.000 all=0.000 beyond=0 gaps=0 estimated=0.000 filled=0"
    expect send("manager", "REPORT spring") == restored

    power_loss()
    start([])
    sign_in("after")
    expect send("after", "REPORT spring") == restored
    expect send("after", "SITES")
      .ends_with("GAUGE town macquarie\nSERVICE town 2026-01-01 2099-12-31")

    // What it sends for other days still counts.
    send_readings(key, steady_message("town", "2025-10-02", "0.8"))
    expect send("after", "REPORT spring")
      .contains("delivered=336.000 pumped=0.000 passed=64.000 lost=0.000 unverified=0.000")
  })
}

test "two seasons that are entered at once both survive a restart, and a crew can't take one back" {
  with_server(() => {
    river = "DAM top\nREACH upper top 0 1\nTRIBUTARY creek upper 0 1"
    expect_ok(river)
    seasons = [2025, 2026].map(year => "SERVICE creek {year}-09-01 {year}-12-31")
    for i in 0..2 { sign_in("manager-{i}") }
    replies = simulate(only: [], () => tasks.map_index(2, i => send("manager-{i}", seasons[i])))
    expect replies == ["OK", "OK"]

    power_loss()
    start([])
    expect send("crew", "LOGIN {crew_token}") == "OK crew"
    expect send("crew", "REMOVE SERVICE creek 2025-09-01") == Rejection.forbidden.reply()
    expect send("crew", "SITES") == "OK 5\n{river}\n{seasons.join("\n")}"
  })
}

// Sends all of `rivers.full_river` but its releases to the server, and returns the sites' keys.
fn send_full_river(fault: Fault = no_fault) -> Map<Text, Key> {
  expect_ok(rivers.full_river_script())
  var keys = Map<Text, Key>()
  for message in rivers.full_river_messages(fault) {
    (site, _) = message.cut(' ')
    if not keys.has(site) { keys[site] = issue_key(site) }
    send_readings(keys[site], message)
  }

  keys
}

test "repairs survive a restart, leave datagrams as they were, and can be taken back" {
  with_server(() => {
    keys = send_full_river(("lagoon", 3, "0"))
    expect_ok("RELEASE autumn top 2025-10-01 2025-10-03 600")
    unrepaired = send("manager", "REPORT autumn")
    from = "2025-10-03T00:00:00+10:00"
    expect_ok("""
      WITHDRAW lagoon {from} 2025-10-04T00:00:00+10:00 sensor fouled
      ESTIMATE lagoon {from} 2025-10-04T00:00:00+10:00 360 staff gauge photo
      """)
    power_loss()
    start([])
    expect send("crew", "LOGIN {crew_token}") == "OK crew"
    expect send("crew", "REPAIRS lagoon") == """
      OK 2
      withdrawal 2025-10-02T14:00:00Z 2025-10-03T14:00:00Z - ann sensor fouled
      estimate 2025-10-02T14:00:00Z 2025-10-03T14:00:00Z 360.000 ann staff gauge photo
      """
    expect send_datagram("same", sign(keys["lagoon"], "lagoon {from} 0")).starts_with("OK lagoon")
    expect send_datagram("other", sign(keys["lagoon"], "lagoon {from} 0.36"))
      .starts_with("ERR conflict lagoon")

    sign_in("after")
    expect send("after", "REMOVE WITHDRAWAL lagoon {from}") == "OK"
    expect send("after", "REPORT autumn") == unrepaired
    expect unrepaired.contains(
      "delivered=600.000 pumped=360.000 passed=0.000 lost=840.000 unverified=0.000 travelling=0.000 estimated=0.000"
    )
    expect send("after", "REMOVE WITHDRAWAL lagoon {from}") == Rejection.no_entry.reply()
  })
}

test "releases that share days survive a restart, whatever order they were entered in" {
  order = each([0, 1, 2], [0, 2, 1], [1, 0, 2], [1, 2, 0], [2, 0, 1], [2, 1, 0])
  releases = [
    "RELEASE a top 2025-10-01 2025-10-02 100.000",
    "RELEASE b top 2025-10-02 2025-10-03 200.000",
    "RELEASE c top 2025-10-01 2025-10-03 250.000",
  ]
  with_server(() => {
    _ = send_full_river()
    for i in order { expect_ok(releases[i]) }
    power_loss()
    start([])
    sign_in("after")
    expect send("after", "RELEASES") == "OK 3\n{releases.join("\n")}"
    for (name, delivered) in [("a", 100), ("b", 200), ("c", 375)] {
      expect send("after", "REPORT {name}").contains(" delivered={delivered}.000 ")
    }
  })
}

test "sharing days lifts no other refusal" {
  with_server(() => {
    _ = send_full_river()
    expect_ok("""
      RELEASE state top 2025-10-01 2025-10-03 300
      RELEASE federal top 2025-10-01 2025-10-03 150
      WITHDRAW brook 2025-10-01T00:00:00+10:00 2025-10-03T00:00:00+10:00 fouled
      """)
    expect send("manager", "RELEASE long top 2025-10-01 2026-10-02 1").starts_with("ERR too_long ")
    expect send("crew", "LOGIN {crew_token}") == "OK crew"
    expect send("crew", "RELEASE extra top 2025-10-01 2025-10-01 1").starts_with("ERR forbidden ")
    expect send("manager", "WITHDRAW brook 2025-10-02T00:00:00+10:00 2025-10-04T00:00:00+10:00 x")
      .starts_with("ERR overlap ")
  })
}
