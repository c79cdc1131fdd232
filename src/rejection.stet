// Why a request was rejected. The client gets "ERR", the case's name and the message.
pub table Rejection | message: Str {
  unknown           | "that isn't a command, or it has the wrong number of words"
  login             | "begin with LOGIN and a valid token"
  busy              | "try again later"
  forbidden         | "only a manager may do that"
  bad_name          | "a name is 1 to 32 lower-case letters, digits and hyphens"
  bad_flow          | "a flow is 0 to 10000000 ML/day, with at most three decimal places"
  bad_height        | "a height is -100 to 3000 m, with at most three decimal places"
  bad_time          | "a time is in whole seconds, with its offset, as in 2026-10-01T09:00:00+10:00"
  bad_date          | "a date is written as 2026-10-01"
  bad_curve         | "a curve is two or more points, as HEIGHT:FLOW, and both have to rise"
  bad_need          | "a wetland has to need some flow"
  bad_reason        | "a reason has 200 characters at most, and no control character"
  bad_travel        | "a delay is 0 to 720 hours, and a spread 1 to 240"
  no_site           | "there's no such site"
  no_reach          | "there's no such reach"
  no_release        | "there's no such release"
  no_entry          | "the site has no such entry at that time"
  in_use            | "it has readings, or something else depends on it"
  wrong_kind        | "that can't be done with this kind of site"
  exists            | "that name belongs to something of another kind, or in another place"
  fork              | "one reach may begin at a site, and one gauge may end a reach"
  too_far           | "water would take over 180 days to pass down the river"
  too_long          | "a release may last 366 days"
  overlap           | "the site has another repair of that kind in that period"
  backward          | "the period ends before it begins"
  too_many          | "the reply would be too long, so ask for a shorter period"
  future            | "that time hasn't come yet"
  conflict          | "the site has another reading for that time"
  down              | "the records can't be reached, so try again"
  full              | "there's no room for another"
}

pub fn Rejection.reply(self) -> Text { "ERR {@name} {@message}" }
