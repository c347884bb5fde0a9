// Reads the header of an RTP media packet (RFC 3550, section 5.1).

pub const version = 2
const fixed_header_size = 12

pub data Header { ssrc: u32, sequence: u16, timestamp: u32 }

// Returns none unless the datagram begins with a whole header.
//
// Nothing after the header is looked at. That includes the count of padding bytes, which SRTP
// encrypts and a shortened copy lacks, since a packet that's refused here is later marked lost.
pub fn parse(datagram: [u8]) -> Header? {
  claim never panics

  flags = try datagram.first()
  if flags >> 6 != version { return none }

  contributor_count = Int(flags & 0x0f)
  var size = fixed_header_size + 4 * contributor_count
  has_extension = (flags & 0x10) != 0
  if has_extension { size += 4 + 4 * Int(try datagram.be16(size + 2)) }
  if datagram.size < size { return none }

  Header {
    sequence: try datagram.be16(2),
    timestamp: try datagram.be32(4),
    ssrc: try datagram.be32(8),
  }
}
