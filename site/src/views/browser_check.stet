// Puts the test cases' questions to the browser that's showing this page.
import browser
import ../formats/comparison { Comparison }
import ../formats/fitting { Fit }
import ../formats/flattened_case { answers_for }
import ../formats/original_case { OriginalCase }
import ../formats/path_writer
import ../formats/score { Score }
import ../geometry/fill_rule { FillRule }
import ../geometry/spot { Spot }
import ../state/comparing
import ../state/sketch

data Verdict { text: Text, is_right: Bool }

fn ask_browser() -> Verdict? {
  pen = OffscreenCanvas(1, 1).get_context("2d") else return none
  path = Path2D(path_writer.write_flattened(sketch.drawing.paths, sketch.drawing.steps))
  score = Score.of(answers_for(sketch.tangle), Fit {}, (at, rule) => fills(pen, path, at, rule))
  original = if comparing.comparison is some(comparison) {
    ask_about_original(pen, comparison)
  } else {
    Verdict { text: "The original is checked once the drag ends.", is_right: true }
  }

  Verdict {
    text: "This browser’s isPointInPath {score.verdict()}. {original.text}",
    is_right: score.wrong.is_empty() and original.is_right,
  }
}

fn ask_about_original(pen: OffscreenCanvasRenderingContext2D, comparison: Comparison) -> Verdict {
  case = OriginalCase.of(comparison) else {
    why = comparison.obstacle?.reason else "No probe is clear."
    return Verdict { text: "It isn’t asked about the original. {why}", is_right: true }
  }

  path = Path2D(case.path)
  score = Score.of(case.key.answers, case.fit, (at, rule) => fills(pen, path, at, rule))
  Verdict { text: "On the original, it {score.verdict()}.", is_right: score.wrong.is_empty() }
}

fn fills(pen: OffscreenCanvasRenderingContext2D, path: Path2D, at: Spot, rule: FillRule) -> Bool {
  pen.is_point_in_path(path, at.x, at.y, if rule == :nonzero { :nonzero } else { :evenodd })
}

pub view BrowserCheck() {
  var verdict: Verdict? = none

  // It waits for a drag to pause, so that it doesn't slow every frame.
  task check {
    restart on sketch.tangle.edges, comparing.comparison

    @verdict = none
    await sleep(200ms)
    @verdict = ask_browser()
  }

  <p class="browser-check">
    if @verdict is some(verdict) {
      <span class="status" class.success={verdict.is_right} class.danger={not verdict.is_right}>
        {verdict.text}
      </span>
    } else {
      <span class="status">"Checking this browser…"</span>
    }
  </p>
}
