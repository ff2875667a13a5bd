// Which part of the grid is on the board, and how its units compare with the screen's pixels.
import extra/gestures { Motion }
import extra/zoomable/zoom { Extent, Zoom, point_at }
import ../geometry/grid
import ../geometry/spot { Spot }

pub const most_zoom = 256.0

// The grid is shown with this many units of room around it.
const margin = 16.0
const full_width = F64(grid.width) + 2.0 * margin
const full_height = F64(grid.height) + 2.0 * margin

// The width and height are the board's, in pixels.
pub data Camera { width: F64 = full_width, height: F64 = full_height, zoom: Zoom = Zoom() }

fn Camera.fitted_scale(self) -> F64 { max(min(@width / full_width, @height / full_height), 0.01) }
fn Camera.across(self) -> Extent { Extent(@width, full_width * @fitted_scale()) }
fn Camera.down(self) -> Extent { Extent(@height, full_height * @fitted_scale()) }

// How many pixels a unit of the grid takes.
pub fn Camera.scale(self) -> F64 { @fitted_scale() * @zoom.scale }

pub fn Camera.to_grid(self, pixel: Spot) -> Spot {
  Spot {
    x: point_at(pixel.x, @zoom.x, @zoom.scale, @across()) * full_width - margin,
    y: point_at(pixel.y, @zoom.y, @zoom.scale, @down()) * full_height - margin,
  }
}

pub fn Camera.to_screen(self, spot: Spot) -> Spot {
  Spot {
    x: zoom.drawn_at((spot.x + margin) / full_width, @zoom.x, @zoom.scale, @across()),
    y: zoom.drawn_at((spot.y + margin) / full_height, @zoom.y, @zoom.scale, @down()),
  }
}

pub fn Camera.shows(self, pixel: Spot) -> Bool {
  0.0 <= pixel.x <= @width and 0.0 <= pixel.y <= @height
}

pub fn Camera.follow(edit self, motion: Motion) {
  (across, down) = (@across(), @down())
  @zoom.follow(motion, across, down, most_zoom)
}

// Centers a spot, and zooms so that `radius` units around it take up a good part of the board.
pub fn Camera.close_in_on(edit self, spot: Spot, radius: F64) {
  scale = (full_height / (6.0 * radius)).clamp(1.0, most_zoom)
  @zoom = Zoom(scale, (spot.x + margin) / full_width, (spot.y + margin) / full_height)
}

test "a pixel and a place on the grid convert both ways" {
  camera = Camera { width: 1344.0, height: 1200.0 }
  expect camera.scale() == 2.0
  pixel = camera.to_screen(Spot { x: 0.0, y: 240.0 })
  expect (pixel.x - 32.0).abs() < 0.001 and (pixel.y - 600.0).abs() < 0.001
  back = camera.to_grid(pixel)
  expect back.x.abs() < 0.001 and (back.y - 240.0).abs() < 0.001
}
