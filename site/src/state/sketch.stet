// The drawing that's on the board, and all that follows from it.
import ../display/tracing { Tracing }
import ../examples { Example }
import ../geometry/path { flatten }
import ../geometry/tangle { Tangle }

pub var paths = Example.tangle.paths()

pub live tangle = Tangle.of(flatten(@paths, 16))
pub live tracing = Tracing.of(@tangle)

pub fn open(example: Example) { @paths = example.paths() }
