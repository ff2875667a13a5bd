// Shows the drawing's test case in a choice of formats, to copy or download.
import browser
import icons { Icon }
import extra/code_view
import widgets/dialog
import widgets/tabs
import ../formats/test_case { TestCase }
import ../formats/test_files { Format }
import ../state/sketch

var format = Format.json

pub view Export(on.close) {
  live case = TestCase.of(sketch.kept.paths, sketch.kept.steps)
  live text = @format.write(@case)
  live delicate_count = @case.answers.count(answer => answer.probe.is_delicate())

  <dialog.Dialog class="export" aria-label="Export a test case" on.close={on.close()}>
    <h2>"Export a test case"</h2>
    <p class="muted">
      "It has {@case.answers.size.with_noun("probe", "probes")}: one in each region, and one outside. None is on an edge. "
      "The two pages check paint at {@case.pixel_probes.size} of the probes, where no edge touches the pixel. "
      "The answers are for the flattened path, so test that and not its source."
    </p>
    if @delicate_count > 0 {
      <p class="alert warning">
        "Marked “delicate”: {@delicate_count.with_noun("probe", "probes")} within 0.01 of an edge. 32-bit floats may not resolve that, so the two pages skip any such probe."
      </p>
    }
    <tabs.Tabs
      id="formats"
      aria-label="Format"
      items={Format.all}
      selected={@format}
      on.select={@format = value}
    >
      view label(item) { {item.label} }
    </tabs.Tabs>
    <tabs.Panel id="formats" class="file">
      <p class="muted">{@format.purpose}</p>
      <code_view.Code
        text={@text}
        language={@format.language}
        title={@format.file_name}
        line_numbers={false}
      />
    </tabs.Panel>
    <footer>
      <button on.click={on.close()}>"Close"</button>
      <button class="primary" on.click={Files.download(File([@text], @format.file_name))}>
        <Icon name={icons.download}/>"Download"
      </button>
    </footer>
  </dialog.Dialog>
}
