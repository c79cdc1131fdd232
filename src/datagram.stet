// The datagram that a gauge sends, which is `SITE TIME VALUE [TIME VALUE …] SIGNATURE`.
import codec
import sha256
import ./protocol
import ./readings { Reading, Readings }
import ./rejection { Rejection }
import ./state { Key, State }
import ./units { Name }

// A datagram that its site's key has signed. `words` are the times and the values.
pub type Signed { site: Name, key: Key, words: List<Text> }

// The signature is the HMAC-SHA-256 of all that comes before the last space, in hex.
pub fn verify(state: State, bytes: [u8]) -> Signed? {
  (message, some(signature)) = (try bytes.utf8()).trim_end().cut_last(' ') else return none
  words = message.words().list()
  [first, _, ..] = words else return none
  site = try Name.of(first)
  key = try state.key_of(site)
  if not sha256.hmac(key, message).matches(try codec.from_hex(signature)) { return none }
  Signed { site, key, words: words[1..].map(word => Text(word)) }
}

// A reply names the site and the first time, so that the gauge can tell which datagram it's for.
pub fn Signed.label(self) -> Text { "{@site} {@words[0]}" }

// The value in one of its pairs is saved under its site and that pair's time.
spec fn Signed.is_recorded(self, saved: Readings, pair: Int) -> Bool {
  time_word = @words.get(2 * pair) else return false
  value = @words.get(2 * pair + 1) else return false
  measured = units.parse_time(time_word) else return false
  match saved.row(@site, measured) {
    some(:height(height)) => units.parse_thousandths(value) == height
    some(:flow(flow)) => units.parse_thousandths(value) == flow
    none => false
  }
}

// If this fails, discard the state, since it may have some of the readings.
pub fn Signed.record_in(self, edit state: State, now: Moment) {
  // It was verified against what was on disk, and a change since may have cancelled its key.
  claim if succeeds { (old state).key_of(@site) == @key }

  // **Nothing lost.** Each of its values is then saved.
  claim if succeeds {
    every i in 0..@words.size / 2 { @is_recorded(state.readings, i) }
  }

  if state.key_of(@site) != @key { fail Rejection.login }
  is_pump = state.layout.site(@site).kind is :pump(_)
  for i in 0..@words.size.ceil_div(2) {
    invariant every done in 0..i { @is_recorded(state.readings, done) }

    time_word = @words[2 * i]
    value = @words.get(2 * i + 1) else fail Rejection.unknown
    measured = protocol.moment(time_word)
    readings.check_not_future(measured, now)
    reading: Reading = if is_pump {
      :flow(protocol.flow(value))
    } else {
      :height(protocol.height(value))
    }

    state.readings.record(@site, measured, reading)
  }
}
