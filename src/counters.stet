// RTP's counters wrap: the sequence number at 2^16, and the timestamp at 2^32. Each is turned into
// a count that doesn't, as soon as it's read, so nothing else has to know about wrapping.

// Returns the count nearest to `near` that a sender would write as `sequence`.
pub fn extend_sequence(sequence: u16, near: Int) -> Int {
  // A wrap is never seen: the answer is the sender's true count, if that's within half a cycle.
  claim every count in near - 32_768..near + 32_768 {
    if count.floor_mod(1 << 16) == sequence { result == count }
  }

  near + i16.wrap(sequence -% u16.wrap(near))
}

// Returns the highest count up to `limit` that a sender would write as `sequence`.
pub fn extend_sequence_up_to(sequence: u16, limit: Int) -> Int {
  claim limit - (1 << 16) < result <= limit and result.floor_mod(1 << 16) == sequence

  limit - (u16.wrap(limit) -% sequence)
}

// Returns the count nearest to `near` that a sender would write as `timestamp`.
pub fn extend_timestamp(timestamp: u32, near: Int) -> Int {
  claim every count in near - (1 << 31)..near + (1 << 31) {
    if count.floor_mod(1 << 32) == timestamp { result == count }
  }

  near + i32.wrap(timestamp -% u32.wrap(near))
}

expect extend_sequence(0, 65_535) == 65_536
expect extend_sequence(65_535, 65_536) == 65_535
expect extend_sequence(65_535, 0) == -1
expect extend_sequence_up_to(1, 65_536) == 1
expect extend_timestamp(959, 0xffff_ffff) == 0xffff_ffff + 960
