// The datagram that a gauge sends, which is `SITE TIME VALUE [TIME VALUE …] SIGNATURE`.
import codec
import sha256
import ./protocol
import ./readings { Reading }
import ./rejection { Rejection }
import ./state { State }
import ./units { Name }

// A datagram that its site's key has signed. `words` are the times and the values.
pub type Signed { site: Name, words: List<Text> }

// The signature is the HMAC-SHA-256 of all that comes before the last space, in hex.
pub fn verify(state: State, bytes: [u8]) -> Signed? {
  (message, some(signature)) = (try bytes.utf8()).trim_end().cut_last(' ') else return none
  words = message.words().list()
  [first, _, ..] = words else return none
  site = try Name.of(first)
  key = try state.key_of(site)
  if not sha256.hmac(key, message).matches(try codec.from_hex(signature)) { return none }
  Signed { site, words: words[1..].map(word => Text(word)) }
}

// A reply names the site and the first time, so that the gauge can tell which datagram it's for.
pub fn Signed.label(self) -> Text { "{@site} {@words[0]}" }

// If this fails, discard the state, since it may have some of the readings.
pub fn Signed.record_in(self, edit state: State, now: Moment) {
  is_pump = state.layout.site(@site).kind is :pump(_)
  for pair in @words.chunks(2) {
    [time_word, value] = pair else fail Rejection.unknown
    measured = protocol.moment(time_word)
    readings.check_not_future(measured, now)
    reading: Reading = if is_pump {
      :flow(protocol.flow(value))
    } else {
      :height(protocol.height(value))
    }

    state.readings.record(@site, measured, reading)
  }
}
