// How a renderer did on a test case.
import ../geometry/fill_rule { FillRule }
import ../geometry/spot { Spot }
import ./answer_key { Answer }
import ./fitting { Fit }

// `wrong` has the numbers of the regions that the renderer fills differently.
pub data Score { asked: Int = 0, skipped: Int = 0, wrong: List<Int> = [] }

// The renderer is asked about the regions' probes in its path's own coordinates, which `fit` takes
// to the grid.
pub fn Score.of(answers: [Answer], fit: Fit, fills: fn(Spot, FillRule) -> Bool) -> Score {
  var score = Score {}
  for answer in answers {
    region = answer.region else continue
    if answer.is_delicate {
      score.skipped += 1
      continue
    }

    at = fit.unplace(Spot.at(answer.position))
    score.asked += 1
    is_right = fills(at, :nonzero) == answer.is_filled(:nonzero)
      and fills(at, :even_odd) == answer.is_filled(:even_odd)
    if not is_right { score.wrong.push(region) }
  }

  score
}

pub fn Score.verdict(self) -> Text {
  if @wrong.first() is some(first) {
    return "is wrong at {@wrong.size} of {@asked} probes, first in region {first}"
  }

  skipped = if @skipped > 0 { ", with {@skipped} skipped as too close to an edge" } else { "" }
  "agrees at {@asked} of {@asked} probes{skipped}"
}
