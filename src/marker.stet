// The markers, as they're written: one JSON object on each line. README.md describes the fields.
import json { Json }

pub type Seconds = Decimal(6)

pub fn seconds(time: Duration) -> Seconds { Seconds.units(time.micros()) }

pub type Marker = session(Session) | overflow(Overflow)
pub Marker is Json { tag = :member("type") }

// Begins each run's markers. The shared timeline counts seconds from `started`.
pub data Session { started: Moment, window: Seconds }

// Stands for markers that were dropped while the file couldn't be written.
pub data Overflow { markers: Int }

pub fn Marker.line(self) -> Text { "{json.encode(self)}\n" }
