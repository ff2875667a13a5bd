// How the drawing is being looked at.
import extra/gestures { Motion }
import ../display/camera { Camera }
import ../display/lens { Lens }
import ../geometry/probe { Probe }

pub var lens = Lens.winding
pub var camera = Camera {}
pub var shows_original = false

pub fn look_through(lens: Lens) { @lens = lens }

pub fn toggle_original() { @shows_original = not @shows_original }

pub fn resize(width: F64, height: F64) { (@camera.width, @camera.height) = (width, height) }

pub fn follow(motion: Motion) { @camera.follow(motion) }

// Zooms about the middle of the board. A factor of zero shows the whole grid.
pub fn zoom_by(factor: F64) {
  follow(Motion { x: @camera.width / 2.0, y: @camera.height / 2.0, scale: factor })
}

pub fn close_in_on(probe: Probe) { @camera.close_in_on(probe.spot(), probe.clearance) }
