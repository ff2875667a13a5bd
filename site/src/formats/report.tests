import ./path_data
import ./test_case { TestCase }

test "a renderer that uses one rule for both is caught" {
  answers = TestCase.of(path_data.read("M100 100h91v91h-91z M100 100h41v91h-41z").paths, 1).answers
  left_of_paint = each(100.0, 141.0)
  expect Report.of(answers, (at, _) => at.x > left_of_paint).verdict()
    == "is wrong at 1 of 3 probes, first in region 1"
}
