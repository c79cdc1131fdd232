// Rivers whose shapes and readings are drawn at random, for tests of whole reports.
//
// Times are in minutes from the first of March. Flows are in ML/day, and at a site that has a
// curve, each is sent as a height of that many millimetres.
import random
import time
import ./layout { Kind, Reach }
import ./readings { Reading }
import ./session { first_of_march, run }
import ./state { State }
import ./units { Name, Travel, format_thousandths }

// ## A river, and how it's entered

// A curve that's straight from one flow to another, and by default is in force from January.
pub data Line { lowest: Int = 0, highest: Int, since: Int = -60 * 24 * 60 }

// A site, with the time and the flow of each reading. A pump makes no use of its curve.
pub data Post { name: Name, kind: Kind, curve: Line, readings: List<(Int, Int)> }

// The first post is the dam, and each reach but the last has a gauge among the others.
pub data River { travels: List<Travel>, posts: List<Post> }

pub type Few = Int where 1 <= it <= 9

pub fn travel_of(delay: Few, spread: Few) -> Travel { Travel { delay: delay - 1, spread } }

// Reaches are numbered from 1.
pub fn reach(number: Int) -> Name { Name("r{number}") }

pub fn minute(number: Int) -> Moment { first_of_march + 1m * number }

pub fn each_hour(from: Int, flows: [Int]) -> List<(Int, Int)> {
  List.filled_by(flows.size, hour => (60 * (from + hour), flows[hour]))
}

pub fn Post.enter(self, edit state: State) {
  state.layout.declare_site(@name, @kind)
  if @kind is not :pump(_) {
    points = [@curve.lowest, @curve.highest].map(flow => "{format_thousandths(flow)}:{flow}")
    run(edit state, "CURVE {@name} {minute(@curve.since)} {points.join(" ")}")
  }

  for (at, flow) in @readings {
    reading: Reading = if @kind is :pump(_) { :flow(1_000 * flow) } else { :height(flow) }
    state.readings.record(@name, minute(at), reading)
  }
}

fn River.enter_reach(self, edit state: State, number: Int) {
  head = @posts.first_where(it => it.kind == :gauge(reach(number - 1))) else @posts[0]
  state.layout.declare_reach(reach(number), Reach { head: head.name, travel: @travels[number - 1] })
}

// Enters the river, and then runs a script.
pub fn River.entered(self, script: Str = "RELEASE autumn dam 2020-03-01 2020-03-01 300") -> State {
  var state = State.new()
  @posts[0].enter(edit state)
  for number in 1..=@travels.size {
    @enter_reach(edit state, number)
    for post in @posts {
      if post.kind.reach() == reach(number) { post.enter(edit state) }
    }
  }

  run(edit state, script)
  state
}

// ## Rivers of any shape

// Their sites read every three hours, through these hours.
pub const first_hour = -120
pub const end_hour = 168

fn draw_travel(edit rng: random.Rng) -> Travel {
  Travel { delay: rng.below(2) * rng.below(9), spread: 1 + rng.below(2) * rng.below(16) }
}

// It's sometimes dry, and now and then in flood, above its curve.
pub fn draw_post(edit rng: random.Rng, name: Str, kind: Kind) -> Post {
  usual = if kind is :dam | :gauge(_) { 400 } else { 60 }
  var readings = List<(Int, Int)>()
  for hour in first_hour..end_hour by 3 {
    flow = match rng.below(40) {
      0 => 500 + rng.below(100)
      1..=4 => 0
      else => usual / 2 + rng.below(usual / 2)
    }

    readings.push((60 * hour, flow))
  }

  Post { name: Name(name), kind, curve: Line { highest: 500 }, readings }
}

// A site of each kind that a reach can have any number of.
pub fn draw_kinds(edit rng: random.Rng, number: Int) -> [Kind; 3] {
  on = reach(number)
  [:tributary(on, draw_travel(edit rng)), :pump(on), :wetland(on, 1)]
}

// It has one to three reaches, each with a gauge, and every site reports throughout.
pub fn draw_river(edit rng: random.Rng) -> River {
  var river = River { travels: [], posts: [draw_post(edit rng, "dam", :dam)] }
  for number in 1..=rng.between(1, 3) {
    river.travels.push(draw_travel(edit rng))
    for kind in draw_kinds(edit rng, number) {
      if rng.below(3) > 0 {
        river.posts.push(draw_post(edit rng, "{kind.word()}{number}", kind))
      }
    }

    river.posts.push(draw_post(edit rng, "g{number}", :gauge(reach(number))))
  }

  river
}

// Silences some of the readings from the days around the release.
pub fn River.with_outages(self, edit rng: random.Rng, most: Int = 4) -> River {
  var river = copy self
  for _ in 0..=rng.below(most) {
    post = rng.below(river.posts.size)
    hour = 3 * rng.between(-36, 72).floor_div(3)
    river.posts[post].readings.retain(((at, _)) => at != 60 * hour)
  }

  river
}

// Leaves out each reading that would stand in any of these hours, which have to be in a row.
pub fn Post.silent_in(self, hours: Set<Int>) -> Post {
  (start, last) = ends_of(hours)
  Post { ..self, readings: @readings.filter(((at, _)) => not (start - 3 < at / 60 <= last)) }
}

pub fn ends_of(hours: Set<Int>) -> (Int, Int) {
  (some(start), some(last)) = (hours.keys().min(), hours.keys().max()) else panic("there are some")
  (start, last)
}

// The river's own date in one of its hours.
pub fn date_of(hour: Int) -> time.Date { time.date(minute(60 * hour) + 10h) }

// The site is silent, out of service and without an estimate in these hours. It has readings,
// service and estimates as near to them as it can.
pub fn Post.enter_idle(self, edit state: State, hours: Set<Int>) {
  (start, last) = ends_of(hours)
  @silent_in(hours).enter(edit state)
  run(edit state, """
    SERVICE {@name} 2020-01-01 {date_of(start - 24)}
    SERVICE {@name} {date_of(last + 24)} 2099-12-31
    ESTIMATE {@name} 2020-01-01T00:00:00Z {minute(60 * start)} 50 x
    ESTIMATE {@name} {minute(60 * (last + 1))} 2021-01-01T00:00:00Z 50 x
    """)
}

// Adds one or two reaches whose outlets, if any, are idle while the release could be passing.
pub fn River.extend_idly(edit self, edit state: State, edit rng: random.Rng) {
  end = @travels.size + rng.between(1, 2)
  for number in @travels.size + 1..=end {
    @travels.push(draw_travel(edit rng))
    @enter_reach(edit state, number)
    for kind in draw_kinds(edit rng, number) {
      if rng.below(2) == 0 { continue }
      post = draw_post(edit rng, "{kind.word()}{number}", kind)
      if kind is :tributary(_, _) {
        post.enter(edit state)
      } else {
        post.enter_idle(edit state, @passing(number))
      }
    }

    if number < end or rng.below(2) == 0 {
      gauge = draw_post(edit rng, "g{number}", :gauge(reach(number)))
      gauge.enter_idle(edit state, @passing(number))
      @posts.push(gauge)  // The next reach begins at it.
    }
  }
}

// ## A river whose water mixes for days

// The most that the dam, the creek, town, the pump and the marsh each read.
pub type Tops = [u16; 5]

pub const mixing_hours = 220  // By then, all of the water has passed.

// It has two reaches, and no gauge on the second. Every site reads each hour, at half of its top or
// more. The dam runs for four days, and the marsh only in the hours that are `wet`.
pub fn mixing_river(travels: [Few; 4], tops: Tops, wet: (Int, Int), seed: u32) -> River {
  always = (-100, mixing_hours)
  sites: [(Str, Kind, (Int, Int)); 5] = [
    ("dam", :dam, (0, 96)),
    ("creek", :tributary(reach(1), Travel { delay: 1, spread: 2 }), always),
    ("town", :gauge(reach(1)), always),
    ("cotton", :pump(reach(2)), always),
    ("marsh", :wetland(reach(2), 3_000_000), wet),
  ]
  var rng = random.new(seed), posts = List<Post>()
  for i, (name, kind, (start, end)) in sites {
    var flows = List<Int>()
    for hour in -100..mixing_hours {
      flows.push(if start <= hour < end { tops[i] / 2 + rng.below(tops[i] / 2 + 1) } else { 0 })
    }

    curve = Line { highest: 10_000 }
    posts.push(Post { name: Name(name), kind, curve, readings: each_hour(from: -100, flows) })
  }

  River {
    travels: [
      Travel { delay: travels[0] - 1, spread: travels[1] * 5 },
      Travel { delay: travels[2] - 1, spread: travels[3] * 5 },
    ],
    posts,
  }
}

// Releases for that river, which order more than its dam can let out.
pub const three_in_a_row = """
  RELEASE first dam 2020-03-01 2020-03-01 90000
  RELEASE second dam 2020-03-02 2020-03-02 90000
  RELEASE third dam 2020-03-03 2020-03-04 90000
  """

// ## A slow model of the hours that bear on a release

// Returns the hours at one end of a channel whose water is at the other in any of the given ones.
fn across(hours: Set<Int>, travel: Travel, direction: Int) -> Set<Int> {
  var found = Set<Int>()
  for hour in hours {
    for late in 0..travel.spread { _ = found.add(hour + direction * (travel.delay + late)) }
  }

  found
}

// When the release could be at the foot of a reach. Reach 0 is the dam.
pub fn River.passing(self, number: Int) -> Set<Int> {
  if number == 0 { return Set.of(List.filled_by(24, hour => hour)) }
  across(@passing(number - 1), @travels[number - 1], 1)
}

// When the water there could meet it, there or at any foot further on.
fn River.meeting(self, number: Int) -> Set<Int> {
  below = @travels.get(number) else return @passing(number)
  @passing(number).union(across(@meeting(number + 1), below, -1))
}

// Returns the hours that a site's `all` covers, and those that its counts do.
pub fn River.hours_of(self, kind: Kind) -> (Set<Int>, Set<Int>) {
  number = kind.reach()?.trim_prefix("r").to_int() else 0
  :tributary(_, travel) = kind else return (@passing(number), @meeting(number))
  (across(@passing(number), travel, -1), across(@meeting(number), travel, -1))
}
