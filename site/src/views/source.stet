// The drawing as SVG path data, to copy or to replace.
import extra/code_view { CodeField }
import ../editing/drawing { Drawing }
import ../formats/path_data
import ../state/opening
import ../state/sketch

// What's typed is kept here, so it isn't lost when another tab of the sidebar is shown.
var typed = ""
var written = ""

live is_edited = @typed != @written
live problem = problem_with(@typed)

fn problem_with(text: Str) -> Text? {
  _ = path_data.read(text) catch e { return e.message }
  none
}

// The text follows the drawing, unless someone has begun to change it.
task follow_drawing {
  restart on sketch.kept.paths

  if @is_edited { @written = path_data.write_listing(sketch.kept.paths) } else { revert() }
}

fn revert() {
  @written = path_data.write_listing(sketch.kept.paths)
  @typed = @written
}

fn apply() {
  reading = path_data.read(@typed) catch _ { return }
  drawing = Drawing { paths: reading.paths, steps: sketch.kept.steps }
  opening.open(drawing, adjustment: reading.adjustment)
  revert()
}

pub view Source() {
  <section>
    <h2>"Path data"</h2>
    <p class="muted">"Paste the " <code>"d"</code> " of any SVG path here."</p>
    <CodeField aria-label="Path data" value={edit @typed} line_numbers={false}/>
    <p class="danger" role="status">{@problem else ""}</p>
    <div class="row">
      <button disabled={not @is_edited or @problem is not none} on.click={apply()}>"Apply"</button>
      <button class="ghost" disabled={not @is_edited} on.click={revert()}>"Revert"</button>
    </div>
  </section>
}
