// Parses a line from a manager or a field crew into a request.
import ./layout { Kind }
import ./rejection { Rejection }
import ./units { Name }

pub type Request = command(Command) | query(Query)

pub type Command = | declare_site(name: Name, kind: Kind)

pub type Query = | sites

// Returns the token from a connection's first line.
pub fn parse_login(line: [u8]) -> Text {
  text = line.utf8() else fail Rejection.login
  ["LOGIN", token] = text.words().list() else fail Rejection.login
  token
}

pub fn parse(line: [u8]) -> Request {
  text = line.utf8() else fail Rejection.unknown
  match text.words().list() {
    ["DAM", site] => :command(:declare_site(name(site), :dam))
    ["SITES"] => :query(:sites)
    else => fail Rejection.unknown
  }
}

fn name(word: Str) -> Name { Name.of(word) else fail Rejection.bad_name }
