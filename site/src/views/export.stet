// Shows the drawing's test case in a choice of formats, to copy or download.
import browser
import icons { Icon }
import extra/code_view
import widgets/dialog
import widgets/tabs
import ../display/lens { signed }
import ../formats/answer_key { Answer }
import ../formats/comparison { Comparison }
import ../formats/flattened_case { FlattenedCase }
import ../formats/original_case { OriginalCase }
import ../formats/reported_point { Refusal }
import ../formats/test_files { Format }
import ../geometry/fill_rule { FillRule }
import ../geometry/finding { clear_distance }
import ../geometry/probe { delicate_distance }
import ../state/comparing
import ../state/sketch

var format = Format.json

pub view Export(on.close) {
  var is_original = false

  <dialog.Dialog class="export" aria-label="Export a test case" on.close={on.close()}>
    <h2>"Export a test case"</h2>
    <div class="segmented" role="group" aria-label="Path to test">
      <button aria-pressed={not @is_original} on.click={@is_original = false}>"Flattened"</button>
      <button aria-pressed={@is_original} on.click={@is_original = true}>"Original"</button>
    </div>
    <div class="row point">
      <label for="reported-point">"Reported point"</label>
      <input
        id="reported-point"
        aria-describedby="reported-hint"
        autocomplete="off"
        spellcheck="false"
        placeholder="x, y"
        value={sketch.point.text}
        on.input={sketch.type_point(value)}
      />
      <small id="reported-hint" class="muted">"In the coordinates of the path data."</small>
    </div>
    if @is_original {
      <OriginalExport on.close={on.close()}/>
    } else {
      <FlattenedExport on.close={on.close()}/>
    }
  </dialog.Dialog>
}

view FlattenedExport(on.close) {
  // Finding the regions can take seconds, so typing a point doesn't do that again.
  live plain = FlattenedCase.of(sketch.kept.paths, sketch.kept.steps)
  live outcome = @plain.with_reported(sketch.point, sketch.kept.fit())
  live key = @outcome.case.key
  live delicate_count = @key.answers.count(answer => answer.is_delicate)

  <p class="muted">
    "It has {@key.answers.size.with_noun("probe", "probes")}: one in each region, "
    if @key.answers.size > @plain.key.answers.size {
      "one outside, and the reported point. "
    } else {
      "and one outside. "
    }
    "None is on an edge. "
    "The two pages check paint at {@key.pixel_count()} of the probes, where no edge touches the pixel. "
    "The answers are for the flattened path, so test that and not its source."
  </p>
  <PointNote refusal={@outcome.refusal} answer={@key.reported_answer()}/>
  if @delicate_count > 0 {
    <p class="alert warning">
      "Marked “delicate”: {@delicate_count.with_noun("probe", "probes")} within {delicate_distance} of an edge. 32-bit floats may not resolve that, so the two pages skip any such probe."
    </p>
  }
  <Formats text={@format.write_flattened(@outcome.case)} on.close={on.close()}/>
}

view OriginalExport(on.close) {
  // The keyboard can open this in the middle of a drag, when the board has no comparison yet.
  live comparison = comparing.comparison else Comparison.of(comparing.original, sketch.tangle)
  live origin = if @comparison.original.is_pasted { "as pasted" } else { "as drawn" }
  live outcome = OriginalCase.with_reported(@comparison, sketch.point)

  if @outcome.case is some(case) {
    <p class="muted">
      "The path is the original, {@origin}, and the answers are its own. "
      "It has {case.key.answers.size.with_noun("probe", "probes")} more than {clear_distance} from the original, with {case.left_out.with_noun("probe", "probes")} left out. "
      "The two pages check paint at {case.key.pixel_count()} of the probes."
    </p>
    <PointNote refusal={@outcome.refusal} answer={case.key.reported_answer()}/>
    <Formats text={@format.write_original(case)} on.close={on.close()}/>
  } else {
    <p class="alert warning">
      "There’s no file for the original, {@origin}. "
      {
        @comparison.obstacle?.reason
          else "No probe is clear: it comes within {clear_distance} of each one."
      }
    </p>
    <PointNote refusal={@outcome.refusal}/>
    <footer><button on.click={on.close()}>"Close"</button></footer>
  }
}

// What became of the reported point. It says nothing while the field is empty.
view PointNote(refusal: Refusal?, answer: Answer? = none) {
  <div class="point-note" role="status">
    if refusal is some(why) {
      <p class="alert warning">"The reported point isn’t used. {why.reason()}"</p>
    } else if answer is some(found) {
      <p class="alert">
        "The reported point’s winding number is {signed(found.winding)}, and {filling(found.winding)}."
        if found.is_delicate { " It’s “delicate”, so the two pages skip it." }
      </p>
    }
  </div>
}

fn filling(winding: Int) -> Text {
  match FillRule.all.filter(rule => rule.fills(winding)) {
    [] => "neither rule fills it"
    [rule] => "only {rule.label.lower_ascii()} fills it"
    else => "both rules fill it"
  }
}

// `text` is the file in the format that's chosen.
view Formats(text: Str, on.close) {
  <tabs.Tabs
    id="formats"
    aria-label="Format"
    items={Format.all}
    selected={@format}
    on.select={@format = value}
  >
    view label(item) { {item.label} }
  </tabs.Tabs>
  <tabs.Panel id="formats" class="file">
    <p class="muted">{@format.purpose}</p>
    <code_view.Code
      text={text}
      language={@format.language}
      title={@format.file_name}
      line_numbers={false}
    />
  </tabs.Panel>
  <footer>
    <button on.click={on.close()}>"Close"</button>
    <button class="primary" on.click={Files.download(File([text], @format.file_name))}>
      <Icon name={icons.download}/>"Download"
    </button>
  </footer>
}
