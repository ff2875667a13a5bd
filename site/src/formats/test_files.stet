// The files that a test case can be exported as. All that goes in them is numbers and path data,
// so nothing needs escaping.
import ../geometry/grid { Position }
import ../geometry/spot { Spot }
import ./answer_key { Answer, AnswerKey }
import ./decimals { exact_decimal }
import ./flattened_case { FlattenedCase }
import ./original_case { OriginalCase }

pub table Format | label: Str          | file_name: Str          | language: Str | purpose: Str {
  json           | "JSON"              | "tangled-path.json"     | "json"        | "The path and its probes, for any test harness."
  html           | "HTML page"         | "tangled-path.html"     | "html"        | "Open it in any browser, and it says PASS or FAIL."
  wpt            | "Web platform test" | "tangled-path-wpt.html" | "html"        | "A testharness.js test, with a subtest for each probe and rule, and one more for each pixel and rule."
}

pub fn Format.write_flattened(self, case: FlattenedCase) -> Text {
  @file_of(flattened_json_of(case), flattened_script)
}

pub fn Format.write_original(self, case: OriginalCase) -> Text {
  @file_of(original_json_of(case), original_script)
}

fn Format.file_of(self, json: Str, parts: ScriptParts) -> Text {
  match self {
    :json => json + "\n"
    :html => html_of(json, parts)
    :wpt => wpt_of(json, parts)
  }
}

fn flattened_json_of(case: FlattenedCase) -> Text {
  """
    \{
      "path": "{case.path}",
      "source": "{case.source}",
      "edgesPerCurve": {case.steps},
      "probes": [
    {probe_lines(case.key, answer => grid_place(answer.position))}
      ]
    }
    """
}

fn original_json_of(case: OriginalCase) -> Text {
  """
    \{
      "path": "{case.path}",
      "transform": [{case.fit.scale}, 0, 0, {case.fit.scale}, {case.fit.dx}, {case.fit.dy}],
      "leftOut": {case.left_out},
      "probes": [
    {probe_lines(case.key, answer => own_place(case.spot_of(answer)))}
      ]
    }
    """
}

fn grid_place(at: Position) -> Text { "\"x\": {exact_decimal(at.x)}, \"y\": {exact_decimal(at.y)}" }

// A float is written with just the digits that read back as the same double.
fn own_place(at: Spot) -> Text { "\"x\": {at.x}, \"y\": {at.y}" }

fn probe_lines(key: AnswerKey, place_of: fn(Answer) -> Text) -> Text {
  key.answers.map(answer => probe_line(key, answer, place_of(answer))).join(",\n")
}

fn probe_line(key: AnswerKey, answer: Answer, place: Str) -> Text {
  fills = "\"nonzero\": {answer.is_filled(:nonzero)}, \"evenodd\": {answer.is_filled(:even_odd)}"
  pixel = if answer.is_pixel { ", \"pixel\": true" } else { "" }
  delicate = if answer.is_delicate { ", \"delicate\": true" } else { "" }
  reported = if key.is_reported(answer) { ", \"reported\": true" } else { "" }
  "    \{{place}, \"winding\": {answer.winding}, {fills}{pixel}{delicate}{reported}}"
}

// The JavaScript in which a Flattened page and an Original one differ. It can use `fixture`, which
// is the case's JSON.
data ScriptParts {
  // Declares `probes`, which are those that isPointInPath is asked about.
  declare_probes: Text,

  // The fields `x` and `y` of the grid's pixel that `probe` is in.
  pixel_fields: Text,

  // Any lines that make `context` paint the path on the grid, each with a line break before it.
  transform_context: Text,

  // Declares `totals`, which are the phrases after PASS. It can use `count` and `pixelCount`.
  declare_totals: Text,
}

// The path and the probes are on the grid already, and delicate probes are skipped.
const flattened_script = ScriptParts {
  declare_probes: "const probes = fixture.probes.filter(probe => !probe.delicate);",
  pixel_fields: "x: Math.floor(probe.x), y: Math.floor(probe.y)",
  transform_context: "",
  declare_totals: """
    const skipped = fixture.probes.length - probes.length;
    const totals = [count(probes.length, "probe"), count(pixelCount, "pixel")];
    if (skipped > 0) totals.push(`$\{count(skipped, "delicate probe")} skipped`);
    """,
}

// They have to be taken to the grid, and the probes that aren't clear have been left out already.
const original_script = ScriptParts {
  declare_probes: "const \{ probes, transform: [scale, , , , dx, dy] } = fixture;",
  pixel_fields: "x: Math.floor(probe.x * scale + dx), y: Math.floor(probe.y * scale + dy)",
  transform_context: "\n  context.transform(...fixture.transform);",
  declare_totals: """
    const totals = [count(probes.length, "probe"), count(pixelCount, "pixel")];
    if (fixture.leftOut > 0) totals.push(`$\{count(fixture.leftOut, "probe")} left out`);
    """,
}

// What both pages start with. The fill is a canvas's own opaque black. The canvas doesn't ask for
// `willReadFrequently`, which would take the painting off the GPU, where the bug may be.
fn script_for(json: Str, parts: ScriptParts) -> Text {
  """
    const fixture = {json};
    const path = new Path2D(fixture.path);
    {parts.declare_probes}

    // Fills the path on a canvas that has room for every pixel probe, even one that's off the grid.
    // Returns each one's pixel, with what should be there and what is.
    function paint(canvas, rule) \{
      const pixels = fixture.probes.filter(probe => probe.pixel).map(probe => (
        \{ {parts.pixel_fields}, expected: probe[rule] ? "painted" : "blank" }
      ));
      const left = Math.min(0, ...pixels.map(pixel => pixel.x));
      const top = Math.min(0, ...pixels.map(pixel => pixel.y));
      canvas.width = Math.max({grid.width}, ...pixels.map(pixel => pixel.x + 1)) - left;
      canvas.height = Math.max({grid.height}, ...pixels.map(pixel => pixel.y + 1)) - top;
      const context = canvas.getContext("2d");
      context.translate(-left, -top);{parts.transform_context}
      context.fill(path, rule);
      context.resetTransform();
      const \{ data } = context.getImageData(0, 0, canvas.width, canvas.height);
      return pixels.map(pixel => \{
        const start = 4 * ((pixel.y - top) * canvas.width + pixel.x - left);
        const rgba = data.slice(start, start + 4).join();
        return \{ ...pixel, found: \{ "0,0,0,255": "painted", "0,0,0,0": "blank" }[rgba] ?? rgba };
      });
    }

    """
}

fn html_of(json: Str, parts: ScriptParts) -> Text {
  """
    <!doctype html>
    <meta charset="utf-8">
    <title>Fill rules on a tangled path</title>
    <pre id="result"></pre>
    <canvas id="nonzero"></canvas>
    <canvas id="evenodd"></canvas>
    <script>
    {script_for(json, parts)}
    const failures = [];
    for (const rule of ["nonzero", "evenodd"]) \{
      const canvas = document.getElementById(rule);
      for (const \{ x, y, expected, found } of paint(canvas, rule)) \{
        if (found !== expected)
          failures.push(`FAIL: $\{rule} fill() at pixel $\{x}, $\{y} should be $\{expected}`);
      }
      const context = canvas.getContext("2d");
      for (const probe of probes) \{
        if (context.isPointInPath(path, probe.x, probe.y, rule) !== probe[rule])
          failures.push(`FAIL: $\{rule} at $\{probe.x}, $\{probe.y} should be $\{probe[rule]}`);
      }
    }
    const count = (number, noun) => `$\{number} $\{noun}$\{number === 1 ? "" : "s"}`;
    const pixelCount = fixture.probes.filter(probe => probe.pixel).length;
    {parts.declare_totals}
    document.getElementById("result").textContent = failures.join("\\n") || `PASS: $\{totals.join(", ")}`;
    </script>

    """
}

fn wpt_of(json: Str, parts: ScriptParts) -> Text {
  """
    <!doctype html>
    <meta charset="utf-8">
    <title>isPointInPath() and fill() follow both fill rules on a tangled path</title>
    <script src="/resources/testharness.js"></script>
    <script src="/resources/testharnessreport.js"></script>
    <script>
    {script_for(json, parts)}
    const context = document.createElement("canvas").getContext("2d");
    for (const probe of probes) \{
      for (const rule of ["nonzero", "evenodd"]) \{
        test(() => \{
          assert_equals(context.isPointInPath(path, probe.x, probe.y, rule), probe[rule]);
        }, `$\{rule} at $\{probe.x}, $\{probe.y}, where the winding number is $\{probe.winding}`);
      }
    }
    for (const rule of ["nonzero", "evenodd"]) \{
      for (const \{ x, y, expected, found } of paint(document.createElement("canvas"), rule)) \{
        test(() => \{
          assert_equals(found, expected);
        }, `$\{rule} fill() at pixel $\{x}, $\{y} should be $\{expected}`);
      }
    }
    </script>

    """
}
