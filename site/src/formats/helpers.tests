import ../geometry/curve { Steps }
import ../geometry/path { flatten }
import ../geometry/tangle { Tangle }
import ../geometry/true_curve { TrueCurve }
import ./commands { follow }
import ./comparison { Comparison }
import ./original { Original }
import ./path_data

pub const arch = "M100 300 Q250 0 400 300 Z"

pub const icon =
  "M12 2a10 10 0 1 0 0 20 10 10 0 0 0 0-20zm0 4.5a5.5 5.5 0 1 1 0 11 5.5 5.5 0 0 1 0-11z"

pub const squares = "M100 100 H400 V400 H100 Z M200 200 H300 V300 H200 Z"
pub const sliver = "M0 0 L900 300 L0 900 Z M300 100 L600 200 L600 10 Z"
pub const arch_and_square = "{arch} M240 200 H260 V220 H240 Z"
pub const no_area = "M0 0 C100 33 200 66 300 99 Z"
pub const far_off = "M1000000 0 h400 v300 z"

pub fn read_curves(text: Str) -> List<TrueCurve> { follow(text).curves }

pub fn compared(text: Str, steps: Steps = 16) -> Comparison {
  tangle = Tangle.of(flatten(path_data.read(text).paths, steps))
  Comparison.of(Original { text, is_pasted: true }, tangle)
}
