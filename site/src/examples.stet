// Drawings to start from. Each shows something that a renderer could get wrong.
import ./formats/path_reader
import ./geometry/path { Path }

pub table Example | title: Str          | lesson: Str {
  tangle          | "Two tangles"       | "One runs clockwise, and the other against it"
  pentagram       | "Pentagram"         | "The classic case where the rules disagree"
  rings           | "Two rings"         | "Direction decides whether nonzero leaves a hole"
  overlaps        | "Overlapping edges" | "Shared, doubled and retraced edges"
  corners         | "Touching corners"  | "Shapes that meet at single points"
  rosette         | "Rosette"           | "One curve that winds five times"
  sliver          | "Near miss"         | "Three edges that enclose almost nothing"
}

pub fn Example.paths(self) -> List<Path> {
  (path_reader.read(source_of(self)) catch e {
    panic("an example is misspelled: {e.message}")
  }).paths
}

fn source_of(example: Example) -> Str {
  match example {
    :tangle => """
      M236,37 C292,37 329,148 290,268 C251,387 156,455 111,422 C66,390 101,278 202,204
      C304,130 421,131 439,184 C456,237 362,307 236,307 C110,307 16,237 33,184
      C51,131 168,130 270,204 C371,278 406,390 361,422 C316,455 221,387 182,268
      C143,148 180,37 236,37 Z
      M330,250 C330,440 612,460 612,290 C612,140 470,150 470,255 C470,345 580,330 580,170
      C580,40 330,60 330,250 Z
      """
    :pentagram => "M320,40 L450,440 L110,190 L530,190 L190,440 Z"
    :rings => """
      M30,240 A135,135 0 0 1 300,240 A135,135 0 0 1 30,240 Z
      M95,240 A70,70 0 0 1 235,240 A70,70 0 0 1 95,240 Z
      M340,240 A135,135 0 0 1 610,240 A135,135 0 0 1 340,240 Z
      M405,240 A70,70 0 0 0 545,240 A70,70 0 0 0 405,240 Z
      """
    :overlaps => """
      M40,60 H180 V220 H40 Z M180,100 H300 V180 H180 Z
      M360,60 H520 V220 H360 Z M440,60 H600 V220 H440 Z
      M40,280 H300 V440 H40 V360 H110 V400 H230 V320 H110 V360 H40 Z
      M360,440 L440,280 L520,440 H600 Z
      """
    :corners => """
      M40,100 H180 V240 H40 Z M180,240 V380 H320 V240 Z
      M360,120 H600 V360 H360 Z M480,120 L600,240 L480,360 L360,240 Z
      M180,100 L320,100 L250,240 Z
      """
    :rosette => """
      M320,16 C383,16 427,124 405,253 C382,382 303,468 244,447 C185,425 180,308 246,195
      C311,82 415,28 463,68 C511,108 476,220 375,304 C275,388 159,403 128,349
      C96,295 168,202 291,157 C414,112 528,138 539,199 C549,261 451,324 320,324
      C189,324 91,261 101,199 C112,138 226,112 349,157 C472,202 544,295 512,349
      C481,403 365,388 265,304 C164,220 129,108 177,68 C225,28 329,82 394,195
      C460,308 455,425 396,447 C337,468 258,382 235,253 C213,124 257,16 320,16 Z
      """
    :sliver => "M9,8 L633,475 L27,460 L626,7 L640,221 L0,258 Z"
  }
}

test "every example is on the grid as it's written" {
  example = Example.all[each(0..Example.all.size)]
  expect path_reader.read(source_of(example)).adjustment.placement == :kept
}
