// The markers, as they're written: one JSON object on each line. README.md describes the fields.
import json { Json }

pub type Seconds = Decimal(6)

pub fn seconds(time: Duration) -> Seconds { Seconds.units(time.micros()) }

pub type Marker =
  | session(Session)
  | segment_start(SegmentStart)
  | alignment(Aligned)
  | dropout(Dropout)
  | segment_end(SegmentEnd)
  | overflow(Overflow)

pub Marker is Json { tag = :member("type") }

// Begins each run's markers. The shared timeline counts seconds from `started`.
pub data Session { started: Moment, window: Seconds }

// In each of a segment's markers, `at` is a place on the shared timeline, and `media` is the same
// instant in the segment's own audio.
pub data SegmentStart {
  track: Text,
  segment: Int,
  at: Seconds,
  ssrc: u32,
  clock_rate: Int,
  sequence: u16,
  timestamp: u32,
}

pub type Ppm = Decimal(2)

pub data Aligned {
  track: Text,
  segment: Int,
  at: Seconds,
  media: Seconds,
  offset: Seconds,
  drift: Seconds,
  drift_ppm: Ppm?,
  jump: Seconds?,
  sender_time: Moment,
}

pub data Dropout {
  track: Text,
  segment: Int,
  at: Seconds,
  media: Seconds,
  duration: Seconds,
  packets: Int,
  sequence: u16,  // of the first missing packet
}

pub type EndReason = goodbye | restart | silence | shutdown

pub data SegmentEnd {
  track: Text,
  segment: Int,
  at: Seconds,
  media: Seconds,
  reason: EndReason,
  received: Int,
  lost: Int,
}

// Stands for markers that were dropped while the file couldn't be written.
pub data Overflow { markers: Int }

pub fn Marker.line(self) -> Text { "{json.encode(self)}\n" }
