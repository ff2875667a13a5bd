// How the drawing is being looked at.
import ../display/camera { Camera }
import ../display/lens { Lens }

pub var lens = Lens.winding
pub var camera = Camera {}

pub fn look_through(lens: Lens) { @lens = lens }

pub fn resize(width: F64, height: F64) { (@camera.width, @camera.height) = (width, height) }
