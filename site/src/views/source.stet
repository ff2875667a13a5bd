// The drawing's original, to copy, to cut down or to replace.
import extra/code_view { CodeField }
import ../editing/drawing { Drawing }
import ../formats/pasted { Pasted }
import ../formats/path_reader
import ../state/opening
import ../state/sketch

// What's typed is kept here, so it isn't lost when another tab of the sidebar is shown.
var typed = ""
var written = ""

live listing = sketch.kept.original().listing()
live is_edited = @typed != @written
live problem = problem_with(@typed)

fn problem_with(text: Str) -> Text? {
  _ = path_reader.read(text) catch e { return e.message }
  none
}

// The text follows the drawing, unless someone has begun to change it.
task follow_drawing {
  restart on @listing

  if @is_edited { @written = @listing } else { revert() }
}

fn revert() {
  @written = @listing
  @typed = @written
}

fn apply() {
  pasted = Pasted.read(@typed) catch _ { return }
  opening.open(Drawing.of(pasted, sketch.kept.steps), adjustment: pasted.adjustment)
  revert()
}

pub view Source() {
  <section>
    <h2>"Path data"</h2>
    <p class="muted">"Paste the " <code>"d"</code> " of any SVG path here."</p>
    <CodeField aria-label="Path data" value={edit @typed} line_numbers={false}/>
    <p class="danger" role="status">{@problem else ""}</p>
    <div class="row">
      <button disabled={not @is_edited or @problem is not none} on.click={apply()}>"Apply"</button>
      <button class="ghost" disabled={not @is_edited} on.click={revert()}>"Revert"</button>
    </div>
  </section>
}
