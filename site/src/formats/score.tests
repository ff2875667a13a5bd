import ./flattened_case { FlattenedCase }
import ./helpers { compared, sliver }
import ./original_case { OriginalCase }
import ./path_reader

test "a renderer that uses one rule for both is caught" {
  answers = FlattenedCase.of(
    path_reader.read("M100 100h91v91h-91z M100 100h41v91h-41z").paths,
    1,
  ).key.answers
  left_of_paint = each(100.0, 141.0)
  expect Score.of(answers, Fit {}, (at, _) => at.x > left_of_paint).verdict()
    == "is wrong at 1 of 3 probes, first in region 1"
}

// Region 2 is left out. Only region 1's probe is past x = 450, and it isn't once it's on the grid.
test "a renderer is asked in the original's coordinates, and its mistake is put in the right region" {
  case = OriginalCase.of(compared(sliver)) else panic("no case")
  expect Score.of(case.key.answers, case.fit, (at, _) => at.x > 450.0).verdict()
    == "is wrong at 1 of 3 probes, first in region 3"
}
