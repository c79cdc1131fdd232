// Draws rivers of any shape, with a release on the first of March, for tests of whole reports.
import random
import time
import ./layout { Kind, Reach }
import ./readings { Reading }
import ./session { first_of_march, run, state_after }
import ./state { State }
import ./units { Name, Travel }

// A site reads every three hours, through these hours from the start of the release.
pub const first_hour = -120
pub const end_hour = 168

// `values` has a flow in ML/day for each reading, or none where it's silent. At a site that has a
// curve, a flow over 500 is beyond it.
pub data Post { name: Name, kind: Kind, values: List<Int?> }

// The reaches are named r1, r2 and so on, and the gauges that end them g1, g2. The dam is g0.
pub data River { travels: List<Travel>, posts: List<Post> }

pub fn draw_travel(edit rng: random.Rng) -> Travel {
  Travel { delay: rng.below(2) * rng.below(9), spread: 1 + rng.below(2) * rng.below(16) }
}

// It's sometimes dry, and now and then in flood.
pub fn draw_post(edit rng: random.Rng, name: Str, kind: Kind) -> Post {
  usual = if kind is :dam | :gauge(_) { 400 } else { 60 }
  var values = List<Int?>()
  for _ in first_hour..end_hour by 3 {
    values.push(match rng.below(40) {
      0 => 500 + rng.below(100)
      1..=4 => 0
      else => usual / 2 + rng.below(usual / 2)
    })
  }

  Post { name: Name(name), kind, values }
}

// A site of each kind that a reach can have any number of.
pub fn draw_kinds(edit rng: random.Rng, number: Int) -> [Kind; 3] {
  reach = Name("r{number}")
  [:tributary(reach, draw_travel(edit rng)), :pump(reach), :wetland(reach, 1)]
}

// It has one to three reaches, each with a gauge, and every site reports throughout.
pub fn draw_river(edit rng: random.Rng) -> River {
  var river = River { travels: [], posts: [draw_post(edit rng, "g0", :dam)] }
  for number in 1..=rng.between(1, 3) {
    river.travels.push(draw_travel(edit rng))
    for kind in draw_kinds(edit rng, number) {
      if rng.below(3) > 0 {
        river.posts.push(draw_post(edit rng, "{kind.word()}{number}", kind))
      }
    }

    river.posts.push(draw_post(edit rng, "g{number}", :gauge(Name("r{number}"))))
  }

  river
}

// Silences some of the readings from the days around the release.
pub fn River.with_outages(self, edit rng: random.Rng, most: Int = 4) -> River {
  var river = copy self
  for _ in 0..=rng.below(most) {
    post = rng.below(river.posts.size)
    river.posts[post].values[(rng.between(-36, 72) - first_hour) / 3] = none
  }

  river
}

pub fn Post.enter(self, edit state: State) {
  state.layout.declare_site(@name, @kind)
  if @kind is not :pump(_) {
    run(edit state, "CURVE {@name} 2020-01-01T00:00:00Z 0:0 0.5:500")
  }

  for i, value in @values {
    flow = value else continue
    reading: Reading = if @kind is :pump(_) { :flow(1_000 * flow) } else { :height(flow) }
    state.readings.record(@name, first_of_march + 1h * (first_hour + 3 * i), reading)
  }
}

// The site is silent, out of service and without an estimate in these hours. It has readings,
// service and estimates as near to them as it can.
pub fn Post.enter_idle(self, edit state: State, hours: Set<Int>) {
  (some(start), some(last)) = (hours.keys().min(), hours.keys().max()) else panic("there are some")
  var post = copy self
  for i, edit value in post.values {
    if start - 3 < first_hour + 3 * i <= last { value = none }
  }

  post.enter(edit state)
  midnight = first_of_march + 10h  // As `time.date` reads it, this is in the river's own time.
  run(edit state, """
    SERVICE {@name} 2020-01-01 {time.date(midnight + 1h * (start - 24))}
    SERVICE {@name} {time.date(midnight + 1h * (last + 24))} 2099-12-31
    ESTIMATE {@name} 2020-01-01T00:00:00Z {first_of_march + 1h * start} 50 x
    ESTIMATE {@name} {first_of_march + 1h * (last + 1)} 2021-01-01T00:00:00Z 50 x
    """)
}

// Adds one or two reaches whose outlets, if any, are idle while the release could be passing.
pub fn River.extend_idly(edit self, edit state: State, edit rng: random.Rng) {
  end = @travels.size + rng.between(1, 2)
  for number in @travels.size + 1..=end {
    (reach, travel) = (Name("r{number}"), draw_travel(edit rng))
    @travels.push(travel)
    state.layout.declare_reach(reach, Reach { head: Name("g{number - 1}"), travel })
    for kind in draw_kinds(edit rng, number) {
      if rng.below(2) == 0 { continue }
      post = draw_post(edit rng, "{kind.word()}{number}", kind)
      if kind is :tributary(_, _) {
        post.enter(edit state)
      } else {
        post.enter_idle(edit state, @passing(number))
      }
    }

    if number < end or rng.below(2) == 0 {
      draw_post(edit rng, "g{number}", :gauge(reach)).enter_idle(edit state, @passing(number))
    }
  }
}

pub fn River.entered(self) -> State {
  var state = state_after("DAM g0\nRELEASE autumn g0 2020-03-01 2020-03-01 300")
  for i, travel in @travels {
    reach = Name("r{i + 1}")
    state.layout.declare_reach(reach, Reach { head: Name("g{i}"), travel })
    state.layout.declare_site(Name("g{i + 1}"), :gauge(reach))
  }

  for post in @posts { post.enter(edit state) }
  state
}

// ## A slow model of the hours that bear on a release

// Returns the hours at one end of a channel whose water is at the other in any of the given ones.
fn across(hours: Set<Int>, travel: Travel, direction: Int) -> Set<Int> {
  var found = Set<Int>()
  for hour in hours {
    for late in 0..travel.spread { _ = found.add(hour + direction * (travel.delay + late)) }
  }

  found
}

// When the release could be at the foot of a reach. Reach 0 is the dam.
pub fn River.passing(self, reach: Int) -> Set<Int> {
  if reach == 0 { return Set.of(List.filled_by(24, hour => hour)) }
  across(@passing(reach - 1), @travels[reach - 1], 1)
}

// When the water there could meet it, there or at any foot further on.
fn River.meeting(self, reach: Int) -> Set<Int> {
  below = @travels.get(reach) else return @passing(reach)
  @passing(reach).union(across(@meeting(reach + 1), below, -1))
}

// Returns the hours that a site's `all` covers, and those that its counts do.
pub fn River.hours_of(self, kind: Kind) -> (Set<Int>, Set<Int>) {
  reach = kind.reach()?.trim_prefix("r").to_int() else 0
  :tributary(_, travel) = kind else return (@passing(reach), @meeting(reach))
  (across(@passing(reach), travel, -1), across(@meeting(reach), travel, -1))
}
