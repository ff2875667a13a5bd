// How a renderer did on a test case.
import ../geometry/fill_rule { FillRule }
import ../geometry/spot { Spot }
import ./original_case { OriginalCase }
import ./test_case { Answer }

// `wrong` has the numbers of the regions that the renderer fills differently.
pub data Score { asked: Int = 0, skipped: Int = 0, wrong: List<Int> = [] }

pub fn Score.of(answers: [Answer], fills: fn(Spot, FillRule) -> Bool) -> Score {
  var score = Score {}
  for number, answer in answers {
    if answer.probe.is_delicate() {
      score.skipped += 1
      continue
    }

    at = answer.probe.spot()
    score.add(
      number,
      fills(at, :nonzero) == answer.nonzero and fills(at, :even_odd) == answer.even_odd,
    )
  }

  score
}

// The renderer is asked about the regions' probes, in the original's own coordinates.
pub fn Score.of_original(case: OriginalCase, fills: fn(Spot, FillRule) -> Bool) -> Score {
  var score = Score {}
  for answer in case.answers {
    region = answer.region else continue
    at = case.spot_of(answer)
    score.add(
      region,
      fills(at, :nonzero) == answer.nonzero and fills(at, :even_odd) == answer.even_odd,
    )
  }

  score
}

fn Score.add(edit self, region: Int, is_right: Bool) {
  @asked += 1
  if not is_right { @wrong.push(region) }
}

pub fn Score.verdict(self) -> Text {
  if @wrong.first() is some(first) {
    return "is wrong at {@wrong.size} of {@asked} probes, first in region {first}"
  }

  skipped = if @skipped > 0 { ", with {@skipped} skipped as too close to an edge" } else { "" }
  "agrees at {@asked} of {@asked} probes{skipped}"
}
