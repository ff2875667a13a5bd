// Puts the test case's questions to the browser that's showing this page.
import browser
import ../formats/path_data
import ../formats/report { Report }
import ../formats/test_case { answers_for }
import ../state/sketch

fn ask_browser() -> Report? {
  pen = OffscreenCanvas(1, 1).get_context("2d") else return none
  path = Path2D(path_data.write_flattened(sketch.drawing.paths, sketch.drawing.steps))
  Report.of(answers_for(sketch.tangle), (at, rule) => {
    pen.is_point_in_path(path, at.x, at.y, if rule == :nonzero { :nonzero } else { :evenodd })
  })
}

pub view BrowserCheck() {
  var report: Report? = none

  // It waits for a drag to pause, so that it doesn't slow every frame.
  task check {
    restart on sketch.tangle.edges

    @report = none
    await sleep(200ms)
    @report = ask_browser()
  }

  <p class="browser-check">
    if @report is some(report) {
      <span
        class="status"
        class.success={report.wrong.is_empty()}
        class.danger={not report.wrong.is_empty()}
      >
        "This browser’s isPointInPath {report.verdict()}."
      </span>
    } else {
      <span class="status">"Checking this browser…"</span>
    }
  </p>
}
