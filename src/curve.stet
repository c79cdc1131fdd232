// A rating curve, which gives a river's flow from its height.
import ./units { Flow, Height, Level }

pub data Point { height: Height, flow: Flow }

// The flow is read off the straight line between two neighbouring points.
pub data Curve { points: List<Point> } where points.size >= 2 and rises(points)

fn rises(points: [Point]) -> Bool {
  every i in 1..points.size {
    points[i - 1].height < points[i].height and points[i - 1].flow < points[i].flow
  }
}

// Returns none unless there are two points or more, and both height and flow rise at each.
pub fn Curve.through(take points: List<Point>) -> Curve? {
  if points.size >= 2 and rises(points) { Curve { points } } else { none }
}

// Where a height lies, against the heights that its curve covers. One that's `shifted` is within
// them, but owes most of its flow to a shift, and counts as beyond the curve.
pub type Mark = within | below | above | shifted

// The flow is none if the height is so far above the curve that no river could carry it.
pub data Rated { flow: Flow?, mark: Mark }

// Beyond the curve, the line through its nearest two points is extended, as far as a flow of zero.
pub fn Curve.rate(self, height: Level) -> Rated {
  // **Marks.** A value is marked exactly when its height is beyond the curve.
  claim result.mark is not :shifted
  claim (result.mark is :below) == (height < @points[0].height)
  claim (result.mark is :above) == (height > @points[@points.size - 1].height)

  // A value that isn't marked lies between the flows of two points on either side of its height.
  claim if result.mark is :within {
    result.flow is some(flow) and any i in 1..@points.size {
      @points[i - 1].height <= height <= @points[i].height
        and @points[i - 1].flow <= flow <= @points[i].flow
    }
  }

  last = @points.size - 1
  upper = @points.partition_point(point => point.height < height).clamp(1, last)
  flow = along(@points[upper - 1], @points[upper], height)
  mark: Mark = if height < @points[0].height {
    :below
  } else if height > @points[last].height {
    :above
  } else {
    :within
  }

  Rated { flow: Flow.of(max(flow, 0)), mark }
}

pub fn Curve.covers_flow(self, flow: Flow) -> Bool {
  @points[0].flow <= flow <= @points[@points.size - 1].flow
}

// Returns the height at which the curve gives a flow, rounded down. Beyond the curve, the line
// through its nearest two points is extended, so this may be a height that no river has.
pub fn Curve.height_for(self, flow: Flow) -> Int {
  claim never panics
  claim any i in 1..@points.size {
    (i == 1 or @points[i - 1].flow <= flow)
      and (i == @points.size - 1 or flow <= @points[i].flow)
      and is_on_line(result, flow, @points[i - 1], @points[i])
  }

  claim if @covers_flow(flow) {
    any i in 1..@points.size {
      @points[i - 1].flow <= flow <= @points[i].flow
        and @points[i - 1].height <= result <= @points[i].height
    }
  }

  upper = @points.partition_point(point => point.flow < flow).clamp(1, @points.size - 1)
  (low, high) = (@points[upper - 1], @points[upper])
  low.height + ((high.height - low.height) * (flow - low.flow)).floor_div(high.flow - low.flow)
}

// The line through two points reaches the flow at that height, or less than a millimetre above it.
spec fn is_on_line(height: Int, flow: Int, low: Point, high: Point) -> Bool {
  (height - low.height) * (high.flow - low.flow)
    <= (flow - low.flow) * (high.height - low.height)
    < (height + 1 - low.height) * (high.flow - low.flow)
}

fn along(low: Point, high: Point, height: Level) -> Int {
  require low.height < high.height and low.flow < high.flow
  claim if low.height <= height <= high.height { low.flow <= result <= high.flow }

  low.flow + ((high.flow - low.flow) * (height - low.height)).floor_div(high.height - low.height)
}
