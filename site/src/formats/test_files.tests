// How the files are laid out. Their answers are tested beside each kind of case.
import ./export_helpers { Export }
import ./helpers { arch, icon, squares }

test "a square within a square is exported with a probe for each region" {
  expect Export.flattened.file("M100 100h91v91h-91z M100 100h41v91h-41z", steps: 4) == """
    \{
      "path": "M100,100 L191,100 L191,191 L100,191 Z M100,100 L141,100 L141,191 L100,191 Z",
      "source": "M100,100 L191,100 L191,191 L100,191 Z M100,100 L141,100 L141,191 L100,191 Z",
      "edgesPerCurve": 4,
      "probes": [
        \{"x": 80.5, "y": 145.5, "winding": 0, "nonzero": false, "evenodd": false, "pixel": true},
        \{"x": 120.5, "y": 145.5, "winding": 2, "nonzero": true, "evenodd": false, "pixel": true},
        \{"x": 166.5, "y": 145.5, "winding": 1, "nonzero": true, "evenodd": true, "pixel": true}
      ]
    }

    """
}

test "a curve is exported as it was given" {
  expect Export.original.file(arch) == """
    \{
      "path": "M100 300 Q250 0 400 300 Z",
      "transform": [1, 0, 0, 1, 0, 0],
      "leftOut": 0,
      "probes": [
        \{"x": 80.5, "y": 225.5, "winding": 0, "nonzero": false, "evenodd": false, "pixel": true},
        \{"x": 250.5, "y": 225.5, "winding": 1, "nonzero": true, "evenodd": true, "pixel": true}
      ]
    }

    """
}

test "both pages hold the same case as the JSON" {
  (export, text) = (Export.all[each(0..2)], each(icon, "M0 100 C0 0 100 0 100 100z"))
  expect export.file(text, format: each(Format.html, Format.wpt)).contains(export.file(text).trim())
}

test "the reported point is one more line, after the other probes" {
  export = Export.all[each(0..2)]
  line = `{"x": 210, "y": 290, "winding": 2, "nonzero": true, "evenodd": false, "reported": true}`
  expect export.file(squares, point: "210, 290")
    == export.file(squares).replace("}\n  ]", "},\n    {line}\n  ]")
}
