// Where things are on the trail map, which is 900 wide and 560 high.
import random
import ../mountain { Junction, Run }

pub data Point { x: F64, y: F64 }

pub table spot(junction: Junction) -> Point {
  :summit       => Point { x: 450.0, y: 52.0 }
  :saddle       => Point { x: 292.0, y: 140.0 }
  :raven_knob   => Point { x: 655.0, y: 150.0 }
  :bowl_floor   => Point { x: 478.0, y: 218.0 }
  :larch_top    => Point { x: 135.0, y: 255.0 }
  :old_mine     => Point { x: 760.0, y: 305.0 }
  :midway_hut   => Point { x: 385.0, y: 345.0 }
  :beaver_pond  => Point { x: 200.0, y: 435.0 }
  :creek_bridge => Point { x: 600.0, y: 430.0 }
  :base         => Point { x: 440.0, y: 520.0 }
}

// How far a run swings to the side, near its top and near its bottom.
table swing(run: Run) -> (F64, F64) {
  :skyline     => (-20.0, 8.0)
  :headwall    => (22.0, -24.0)
  :cornice     => (22.0, -4.0)
  :high_road   => (-16.0, 14.0)
  :sundog      => (34.0, -8.0)
  :keyhole     => (-14.0, 16.0)
  :wingtip     => (-24.0, 4.0)
  :ore_chute   => (20.0, -26.0)
  :lantern     => (-14.0, 14.0)
  :the_gully   => (-44.0, -6.0)
  :larch_glade => (42.0, 18.0)
  :tea_road    => (26.0, -16.0)
  :prospector  => (24.0, -16.0)
  :last_light  => (-200.0, -135.0)
  :snowshoe    => (-18.0, 16.0)
  :main_street => (20.0, -12.0)
  :cutoff      => (20.0, -8.0)
  :meadow      => (36.0, 6.0)
  :home_run    => (-12.0, 16.0)
}

// A cubic Bézier curve.
pub data Curve { start: Point, upper: Point, lower: Point, end: Point }

// The line of a run, or one that's `aside` from it, for a patroller who shares it with others.
pub fn Curve.new(run: Run, aside: F64 = 0.0) -> Curve {
  (top, bottom) = (spot(run.top), spot(run.bottom))
  (upper, lower) = swing(run)
  Curve {
    start: off_the_line(top, bottom, 0.0, aside),
    upper: off_the_line(top, bottom, 0.33, aside + upper),
    lower: off_the_line(top, bottom, 0.67, aside + lower),
    end: off_the_line(top, bottom, 1.0, aside),
  }
}

pub fn Curve.at(self, share: F64) -> Point {
  middle = between(@upper, @lower, share)
  early = between(between(@start, @upper, share), middle, share)
  late = between(middle, between(@lower, @end, share), share)
  between(early, late, share)
}

pub fn Curve.path(self) -> Text {
  "M{@start.pair()} C{@upper.pair()} {@lower.pair()} {@end.pair()}"
}

// The stretch that's well clear of the other runs at both junctions.
pub fn Curve.middle_path(self) -> Text {
  "M" + [0.25, 0.375, 0.5, 0.625, 0.75].map(share => @at(share).pair()).join(" L")
}

// Text follows its path's direction, so it would be upside down on one that ran to the left.
pub fn Curve.left_to_right(self) -> Curve {
  if @start.x <= @end.x {
    self
  } else {
    Curve { start: @end, upper: @lower, lower: @upper, end: @start }
  }
}

pub fn Point.pair(self) -> Text { "{@x.to_fixed(1)},{@y.to_fixed(1)}" }

pub fn between(a: Point, b: Point, share: F64) -> Point {
  Point { x: a.x + (b.x - a.x) * share, y: a.y + (b.y - a.y) * share }
}

// The point that's this share of the way from a to b, and then `aside` from the line between them.
fn off_the_line(a: Point, b: Point, share: F64, aside: F64) -> Point {
  on_line = between(a, b, share)
  scale = aside / distance(a, b)
  Point { x: on_line.x - (b.y - a.y) * scale, y: on_line.y + (b.x - a.x) * scale }
}

pub fn distance(a: Point, b: Point) -> F64 {
  ((a.x - b.x) * (a.x - b.x) + (a.y - b.y) * (a.y - b.y)).sqrt()
}

// One path that draws every tree. They thin out toward the tree line, and keep clear of the runs.
pub fn forest() -> Text {
  pistes = Run.all.flat_map(run => List.filled_by(21, step => Curve(run).at(F64(step) / 20.0)))
  var dice = random.new(7), path = ""
  for _ in 0..1600 {
    tree = Point { x: dice.float() * 1500.0 - 300.0, y: 215.0 + dice.float().sqrt() * 350.0 }
    is_on_hill = (tree.x - 450.0).abs() < tree.y * 1.45 - 30.0
    if is_on_hill and pistes.all(point => distance(point, tree) > 31.0) {
      path.add("M{tree.pair()} m0,-9 l4,8 h-2 l4,7 h-12 l4,-7 h-2z")
    }
  }

  path
}
