// Divides the ground between working sensors into frozen and thawed layers.
import ./units { Depth }

// Thousandths of a degree above the ground's freezing point.
pub type Warmth = Int where -150_000 <= it <= 150_000

// Ground at exactly its freezing point counts as frozen, as it does in permafrost's definition.
// freezing.stet gives a warmth above zero to ground that's still on its way there from a thaw.
pub fn is_thawed(warmth: Warmth) -> Bool { warmth > 0 }

// What one working sensor measured.
pub data Point { depth: Depth, warmth: Warmth }

// There has to be a whole millimeter between two sensors for a boundary to lie on.
pub const min_gap = 2

// The working sensors, from the top down.
pub data Profile { points: List<Point> }
  where points.size > 0
    and every i in 1..points.size { points[i - 1].depth + min_gap <= points[i].depth }

// A pocket is thawed ground that has frozen ground above it.
pub type Ground = frozen | thawed | pocket

// How far down something goes. If it's a minimum, the end wasn't seen.
pub data Reach { depth: Depth, is_minimum: Bool }

pub fn Reach.text(self) -> Text {
  claim result.starts_with(">=") or not @is_minimum

  meters = units.format_thousandths(@depth)
  if @is_minimum { ">={meters}" } else { meters }
}

pub data Layer { ground: Ground, top: Depth, bottom: Reach }

pub fn Layer.spans(self, depth: Int) -> Bool { @top <= depth <= @bottom.depth }

// Two layers that only meet at a boundary don't overlap.
pub fn Layer.overlaps(self, other: Layer) -> Bool {
  @top < other.bottom.depth and other.top < @bottom.depth
}

spec fn Layer.holds(self, point: Point) -> Bool { @top <= point.depth <= @bottom.depth }

spec fn Layer.suits(self, point: Point) -> Bool { (@ground is :frozen) == (point.warmth <= 0) }

// The warmth at a depth on the straight line between two sensors, times the distance between them.
spec fn scaled_warmth_at(upper: Point, lower: Point, depth: Int) -> Int {
  upper.warmth * (lower.depth - depth) + lower.warmth * (depth - upper.depth)
}

spec fn crosses_between(upper: Point, lower: Point, top: Int, bottom: Int) -> Bool {
  above = scaled_warmth_at(upper, lower, top)
  below = scaled_warmth_at(upper, lower, bottom)
  above >= 0 >= below or above <= 0 <= below
}

// Returns where a straight line between a thawed and a frozen sensor crosses the freezing point.
// It's never on a sensor, so even one that's barely thawed gets a layer with some thickness.
pub fn boundary(upper: Point, lower: Point) -> Depth {
  require upper.depth + min_gap <= lower.depth
  require is_thawed(upper.warmth) != is_thawed(lower.warmth)
  claim upper.depth < result < lower.depth

  // The line crosses the freezing point within a millimeter of it.
  claim crosses_between(upper, lower, result - 1, result + 1)

  gap = lower.depth - upper.depth
  change = Int(upper.warmth).abs() + Int(lower.warmth).abs()
  offset = (2 * gap * Int(upper.warmth).abs() + change) / (2 * change)  // to the nearest millimeter
  upper.depth + offset.clamp(1, gap - 1)
}

spec fn is_thawed_between(upper: Point, lower: Point, depth: Int) -> Bool {
  if not (upper.depth < depth < lower.depth) { return false }
  if (upper.warmth > 0) == (lower.warmth > 0) { return upper.warmth > 0 }
  if upper.warmth > 0 { depth <= boundary(upper, lower) } else { depth >= boundary(upper, lower) }
}

// Says whether the sensors show thaw at a depth, without dividing the ground into layers.
pub spec fn is_thawed_at(sensors: [Point], depth: Int) -> Bool {
  any i in 0..sensors.size {
    (sensors[i].depth == depth and sensors[i].warmth > 0)
      or (i > 0 and is_thawed_between(sensors[i - 1], sensors[i], depth))
  }
}

pub spec fn Layer.has_thaw_at(self, depth: Int) -> Bool {
  @ground is not :frozen and @top <= depth <= @bottom.depth
}

// Returns the layers from the top down.
pub fn find(profile: Profile) -> List<Layer> {
  spec sensors = profile.points
  spec deepest = sensors[sensors.size - 1]

  // **Cover.** The layers run from the top sensor to the deepest, and each starts where the one
  // above it ends.
  claim result.size > 0 and result[0].top == sensors[0].depth
  claim result[result.size - 1].bottom.depth == deepest.depth
  claim every i in 1..result.size { result[i].top == result[i - 1].bottom.depth }
  claim every layer in result { layer.top < layer.bottom.depth or sensors.size == 1 }
  claim every sensor in sensors {
    any layer in result { layer.holds(sensor) }
  }

  // **Pockets.** No layer takes in a sensor of the other kind, so a pocket is never merged with the
  // frost around it. Layers alternate, and every thawed one but the top is called a pocket.
  claim every layer in result {
    every sensor in sensors {
      if layer.holds(sensor) { layer.suits(sensor) }
    }
  }

  claim every i in 1..result.size {
    result[i].ground == if result[i - 1].ground is :frozen { :pocket } else { :frozen }
  }

  claim result[0].ground is not :pocket

  // **Extent.** No layer is made up, and the thawed ones are just where the sensors show thaw.
  claim every layer in result {
    any sensor in sensors { layer.holds(sensor) }
  }

  claim every depth: Depth {
    is_thawed_at(sensors, depth) == any layer in result { layer.has_thaw_at(depth) }
  }

  // **Minimum.** A bottom is a minimum exactly when it's that of thaw at the deepest sensor.
  claim every i, layer in result {
    layer.bottom.is_minimum == (i == result.size - 1 and deepest.warmth > 0)
  }

  // So a thawed layer has an exact bottom just when there's a frozen sensor below it.
  claim every layer in result {
    if layer.ground is not :frozen {
      layer.bottom.is_minimum
        == every sensor in sensors { sensor.warmth > 0 or sensor.depth < layer.top }
    }
  }

  points = profile.points
  var found = List<Layer>(), top = points[0].depth
  var ground: Ground = if is_thawed(points[0].warmth) { :thawed } else { :frozen }
  for i in 1..points.size {
    invariant top <= points[i - 1].depth
    invariant every j in 0..i {
      if top <= points[j].depth { (ground is :frozen) == (points[j].warmth <= 0) }
    }

    invariant every sensor in points {
      top <= sensor.depth or any layer in found { layer.holds(sensor) }
    }

    invariant every layer in found {
      layer.bottom.depth < points[i - 1].depth and every sensor in points {
        if layer.holds(sensor) { layer.suits(sensor) }
      }
    }

    // A layer is finished only after it has taken in a sensor.
    invariant every layer in found {
      any sensor in points { layer.holds(sensor) }
    }

    // The thaw so far is that of the finished layers, and of the one that's still open.
    invariant every at: Depth {
      is_thawed_at(points[..i], at)
        == ((ground is not :frozen and top <= at <= points[i - 1].depth)
          or any layer in found { layer.has_thaw_at(at) })
    }

    if is_thawed(points[i - 1].warmth) == is_thawed(points[i].warmth) { continue }
    depth = boundary(points[i - 1], points[i])
    found.push(Layer { ground, top, bottom: Reach { depth, is_minimum: false } })
    top = depth
    ground = if ground is :frozen { :pocket } else { :frozen }
  }

  bottom = Reach { depth: points[points.size - 1].depth, is_minimum: ground is not :frozen }
  found.push(Layer { ground, top, bottom })
  found
}

pub fn Layer.text(self) -> Text {
  "{@ground.name} {units.format_thousandths(@top)} {@bottom.text()}"
}
