// Exports path data as JSON, and reads that back as whoever uses the file would.
import json { Json }
import ../geometry/curve { Steps }
import ./answer_key { Outcome }
import ./flattened_case { FlattenedCase }
import ./helpers { compared }
import ./original_case { OriginalCase }
import ./path_reader
import ./reported_point { TypedPoint }
import ./test_files { Format }

// A mark is optional, so that a test can tell one that's left out from one that's false.
pub data ReadProbe is Json {
  x: F64,
  y: F64,
  winding: Int,
  nonzero: Bool,
  evenodd: Bool,
  pixel: Bool? = none,
  delicate: Bool? = none,
  reported: Bool? = none,
}

pub data ReadCase is Json {
  path: Text,
  source: Text? = none,          // Only a Flattened file has this,
  transform: List<F64>? = none,  // and only an Original one has these two.
  leftOut: Int? = none,
  probes: List<ReadProbe>,
}

pub type Export = flattened | original

// The file with this text for the reported point, if there's a file, and why the point wasn't used.
pub fn Export.reporting(
  self,
  text: Str,
  point: Str,
  steps: Steps = 16,
  format: Format = :json,
) -> Outcome<Text?> {
  reading = path_reader.read(text)
  typed = TypedPoint { text: point, fit: reading.fit }
  if self == :flattened {
    outcome = FlattenedCase.of(reading.paths, steps).with_reported(typed, reading.fit)
    return Outcome { case: some(format.write_flattened(outcome.case)), refusal: outcome.refusal }
  }

  outcome = OriginalCase.with_reported(compared(text, steps: steps), typed)
  Outcome { case: outcome.case.map(it => format.write_original(it)), refusal: outcome.refusal }
}

pub fn Export.file(
  self,
  text: Str,
  point: Str = "",
  steps: Steps = 16,
  format: Format = :json,
) -> Text {
  @reporting(text, point, steps: steps, format: format).case else panic("no file")
}

pub fn Export.read_back(self, text: Str, point: Str = "", steps: Steps = 16) -> ReadCase {
  json.decode<ReadCase>(@file(text, point: point, steps: steps))
}
