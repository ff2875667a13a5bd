// The files that a test case can be exported as. All that goes in them is numbers and path data,
// so nothing needs escaping.
import ./test_case { Answer, TestCase, exact_decimal }

pub table Format | label: Str          | file_name: Str          | language: Str | purpose: Str {
  json           | "JSON"              | "tangled-path.json"     | "json"        | "The path and its probes, for any test harness."
  html           | "HTML page"         | "tangled-path.html"     | "html"        | "Open it in any browser, and it says PASS or FAIL."
  wpt            | "Web platform test" | "tangled-path-wpt.html" | "html"        | "A testharness.js test, with a subtest for each probe and rule."
}

pub fn Format.write(self, case: TestCase) -> Text {
  match self {
    :json => json_of(case) + "\n"
    :html => html_of(case)
    :wpt => wpt_of(case)
  }
}

fn json_of(case: TestCase) -> Text {
  """
    \{
      "path": "{case.path}",
      "source": "{case.source}",
      "edgesPerCurve": {case.steps},
      "probes": [
    {case.answers.map(answer => probe_line(case, answer)).join(",\n")}
      ]
    }
    """
}

fn probe_line(case: TestCase, answer: Answer) -> Text {
  at = answer.probe.position
  place = "\"x\": {exact_decimal(at.x)}, \"y\": {exact_decimal(at.y)}"
  fills = "\"nonzero\": {answer.nonzero}, \"evenodd\": {answer.even_odd}"
  pixel = if case.pixel_probes.has(at) { ", \"pixel\": true" } else { "" }
  caution = if answer.probe.is_delicate() { ", \"delicate\": true" } else { "" }
  "    \{{place}, \"winding\": {answer.winding}, {fills}{pixel}{caution}}"
}

fn html_of(case: TestCase) -> Text {
  """
    <!doctype html>
    <meta charset="utf-8">
    <title>Fill rules on a tangled path</title>
    <pre id="result"></pre>
    <canvas id="nonzero" width="640" height="480"></canvas>
    <canvas id="evenodd" width="640" height="480"></canvas>
    <script>
    const fixture = {json_of(case)};
    const path = new Path2D(fixture.path);
    const probes = fixture.probes.filter(probe => !probe.delicate);
    const failures = [];
    for (const rule of ["nonzero", "evenodd"]) \{
      const context = document.getElementById(rule).getContext("2d");
      context.fill(path, rule);
      for (const probe of probes) \{
        if (context.isPointInPath(path, probe.x, probe.y, rule) !== probe[rule])
          failures.push(`FAIL: $\{rule} at $\{probe.x}, $\{probe.y} should be $\{probe[rule]}`);
      }
    }
    document.getElementById("result").textContent =
      failures.join("\\n") || `PASS: $\{probes.length} probes`;
    </script>

    """
}

fn wpt_of(case: TestCase) -> Text {
  """
    <!doctype html>
    <meta charset="utf-8">
    <title>isPointInPath() follows both fill rules on a tangled path</title>
    <script src="/resources/testharness.js"></script>
    <script src="/resources/testharnessreport.js"></script>
    <script>
    const fixture = {json_of(case)};
    const path = new Path2D(fixture.path);
    const context = document.createElement("canvas").getContext("2d");
    for (const probe of fixture.probes.filter(probe => !probe.delicate)) \{
      for (const rule of ["nonzero", "evenodd"]) \{
        test(() => \{
          assert_equals(context.isPointInPath(path, probe.x, probe.y, rule), probe[rule]);
        }, `$\{rule} at $\{probe.x}, $\{probe.y}, where the winding number is $\{probe.winding}`);
      }
    }
    </script>

    """
}
