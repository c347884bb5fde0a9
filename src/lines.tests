// Writes the lines of a marker file by hand, for the tests. It shares nothing with the reader.
import json
import ./marker { Seconds }

pub const session: Text = `{"type":"session","started":"2027-01-06T10:00:00Z","window":0.2}`

// Names a segment.
pub data Part { track: Text = "ann", segment: Int = 1 }

pub const ann = Part {}

fn Part.line(self, kind: Str, at: Seconds, rest: Str) -> Text {
  "\{\"type\":\"{kind}\",\"track\":{json.quote(@track)},\"segment\":{@segment},\"at\":{at},{rest}}"
}

pub fn Part.start(self, at: Seconds) -> Text {
  @line("segment_start", at, `"ssrc":7,"clock_rate":48000,"sequence":1000,"timestamp":50000`)
}

pub fn Part.alignment(self, media: Seconds, at: Seconds, jump: Seconds? = none) -> Text {
  var rest = "\"media\":{media},\"offset\":{at - media},"
  if jump is some(by) { rest.add("\"jump\":{by},") }
  @line("alignment", at, rest + `"drift":0,"sender_time":"2027-01-06T10:00:00Z"`)
}

pub fn Part.dropout(self, media: Seconds, at: Seconds, duration: Seconds, packets: Int) -> Text {
  rest = "\"media\":{media},\"duration\":{duration},\"packets\":{packets},\"sequence\":5"
  @line("dropout", at, rest)
}

pub fn Part.end(self, media: Seconds, at: Seconds, lost: Int = 0) -> Text {
  @line(
    "segment_end",
    at,
    "\"media\":{media},\"reason\":\"goodbye\",\"received\":9,\"lost\":{lost}",
  )
}

// Returns a start and an end, with no drift between them.
pub fn Part.runs(self, from: Seconds, to: Seconds) -> List<Text> {
  [@start(from), @end(to - from, to)]
}

pub fn overflow(markers: Int) -> Text { "\{\"type\":\"overflow\",\"markers\":{markers}}" }
