// Decides how path data is moved and scaled to put it on the grid. The rules have the numbers that
// README.md gives them under "Fitting it to the grid".
import ../geometry/bounds { Bounds, BoxSide }
import ../geometry/ellipse { Sweep }
import ../geometry/grid
import ../geometry/spot { Segment, Spot }
import ../geometry/true_curve { TrueCurve }
import ./pen { Figure, spots_in }

// This takes path data's own coordinates to the grid's. `Fit {}` leaves them as they are.
pub data Fit { scale: F64 = 1.0, dx: F64 = 0.0, dy: F64 = 0.0 }

pub fn Fit.place(self, spot: Spot) -> Spot {
  Spot { x: spot.x * @scale + @dx, y: spot.y * @scale + @dy }
}

pub fn Fit.place_curves(self, curves: [TrueCurve]) -> List<TrueCurve> {
  curves.map(curve => @place_curve(curve))
}

fn Fit.place_curve(self, curve: TrueCurve) -> TrueCurve {
  match curve {
    :line(line) => :line(Segment { from: @place(line.from), to: @place(line.to) })
    :cubic(a, b, c, d) => :cubic(@place(a), @place(b), @place(c), @place(d))
    :arc(sweep) => :arc(Sweep {
      ..sweep,
      from: @place(sweep.from),
      to: @place(sweep.to),
      ellipse: sweep.ellipse.scaled(@scale),
    })
  }
}

pub fn Fit.unplace(self, on_grid: Spot) -> Spot {
  Spot { x: (on_grid.x - @dx) / @scale, y: (on_grid.y - @dy) / @scale }
}

pub type Placement = kept | moved | scaled

pub fn Fit.placement(self) -> Placement {
  if @scale != 1.0 { :scaled } else if @dx != 0.0 or @dy != 0.0 { :moved } else { :kept }
}

// All that the rules ask about path data.
pub type Footprint {
  outline_box: Bounds,  // Around its curves and its written points, control points included.
  handle_box: Bounds,   // Around the points and handles of the cubics that it becomes.
  is_on_grid_points: Bool,
  has_arc_or_quadratic: Bool,
}

// Returns none if it has no line or curve.
pub fn Footprint.of(figure: Figure) -> Footprint? {
  points_and_handles = spots_in(figure.strokes)
  if points_and_handles.is_empty() { return none }
  Footprint {
    outline_box: outline_box_of(figure),
    handle_box: Bounds.of(points_and_handles),
    is_on_grid_points: points_and_handles.all(spot => Spot.of(spot.nearest_point()) == spot),

    // An arc that's left out or straight is among the commands, but not among the curves.
    has_arc_or_quadratic: figure.curves.any(curve => curve is :arc(_))
      or figure.commands.any(command => command is :quadratic(_, _)),
  }
}

fn outline_box_of(figure: Figure) -> Bounds {
  var spots = figure.strokes.flat_map(stroke => stroke.map(node => node.at))
  for command in figure.commands {
    if command is :cubic(first, _, _) | :quadratic(first, _) and first.is_written {
      spots.push(first.spot)
    }

    if command is :cubic(_, second, _) { spots.push(second) }
  }

  for curve in figure.curves {
    for side in BoxSide.all {
      if curve.peak(side) is some(t) { spots.push(curve.at(t)) }
    }
  }

  Bounds.of(spots)
}

// Rules 1 to 3. This may leave handles off the grid, which handles.stet mends by rule 4.
pub fn Footprint.fit_by_outline(self) -> Fit {
  if @can_stay(@outline_box) { return Fit {} }

  // The handles get room too, so that no curve has to be cut, unless that would shrink the data.
  centered(if fits(@outline_box) and not fits(@handle_box) { @outline_box } else { @handle_box })
}

// Rule 5. This leaves no handle off the grid, so no curve has to be cut.
pub fn Footprint.fit_by_handles(self) -> Fit {
  if @can_stay(@handle_box) { Fit {} } else { centered(@handle_box) }
}

// `box` is the one that the data is fitted by.
fn Footprint.can_stay(self, box: Bounds) -> Bool {
  if @has_arc_or_quadratic and is_small(box) { return false }                   // Rule 1.
  @is_on_grid_points or is_large_on_grid(box) or is_large_on_grid(@handle_box)  // Rule 2.
}

// Rounding would wreck a drawing that's smaller than this, such as an icon.
const smallest_to_round = 100.0

fn is_small(box: Bounds) -> Bool { settled(max(box.across(), box.down())) < smallest_to_round }

fn is_large_on_grid(box: Bounds) -> Bool {
  not is_small(box)
    and settled(min(box.low.x, box.low.y)) >= 0.0
    and fits(Bounds { ..box, low: Spot { x: 0.0, y: 0.0 } })
}

// Whether it's no larger than the grid, wherever it lies.
fn fits(box: Bounds) -> Bool {
  settled(box.across()) <= F64(grid.width) and settled(box.down()) <= F64(grid.height)
}

// Rule 3. The move is by whole units, and so is the scale unless the box has to shrink. Then whole
// coordinates need no rounding, which could open a sliver between edges that overlap.
fn centered(box: Bounds) -> Fit {
  (scale, middle) = (scale_for(box), box.middle())
  dx = settled(F64(grid.width) / 2.0 - middle.x * scale).round()
  dy = settled(F64(grid.height) / 2.0 - middle.y * scale).round()
  Fit { scale, dx, dy }
}

const margin = 20.0

fn scale_for(box: Bounds) -> F64 {
  (width, height) = (F64(grid.width) - 2.0 * margin, F64(grid.height) - 2.0 * margin)
  shrink = max(box.across() / width, box.down() / height)
  if not fits(box) { return 1.0 / shrink }
  if shrink > 1.0e-12 { max((1.0 / shrink).floor(), 1.0) } else { 1.0 }
}

// Scaling and arcs leave errors in a number's last digits. This drops them, so that they can't
// decide which way a half is rounded, or which side of a limit a number is on.
pub fn settled(number: F64) -> F64 { (number * 16384.0).round() / 16384.0 }
