// Reads sender reports and goodbyes from an RTCP compound packet (RFC 3550, section 6).
import ./rtp

const sender_report_type = 200
const goodbye_type = 203

const header_size = 4
const sender_report_size = 28
const report_block_size = 24

// The seconds from NTP's epoch, 1900, to 1970.
const ntp_to_unix_seconds = 2_208_988_800

// The sender's wall clock read `wall_time` when its media clock read `timestamp`.
pub data SenderReport { ssrc: u32, wall_time: Moment, timestamp: u32 }

pub type Message = report(SenderReport) | goodbye(ssrc: u32)

// Tells RTCP from RTP by the second byte (RFC 5761, section 4).
pub fn is_rtcp(datagram: [u8]) -> Bool { datagram.get(1) is some(192..=223) }

// Returns none if any part is malformed. Other kinds of packet are skipped, and any kind may come
// first (RFC 5506).
pub fn parse(datagram: [u8]) -> List<Message>? {
  claim never panics

  var messages = List<Message>(), rest = datagram
  while not rest.is_empty() {
    size = header_size + 4 * Int(try rest.be16(2))
    if size > rest.size or rest[0] >> 6 != rtp.version { return none }
    packet = rest[..size]
    rest = rest[size..]

    count = Int(packet[0] & 0x1f)
    if packet[1] == sender_report_type {
      if size < sender_report_size + report_block_size * count { return none }

      // A sender that has no wall clock writes zero.
      ntp = try packet.be64(8)
      if ntp == 0 { continue }
      messages.push(:report(SenderReport {
        ssrc: try packet.be32(4),
        wall_time: from_ntp(ntp),
        timestamp: try packet.be32(16),
      }))
    } else if packet[1] == goodbye_type {
      for index in 0..count {
        messages.push(:goodbye(try packet.be32(header_size + 4 * index)))
      }
    }
  }

  messages
}

// NTP's seconds wrap in 2036. As in RFC 4330, the lower half of their range is after that.
fn from_ntp(ntp: u64) -> Moment {
  written = Int(ntp >> 32)
  seconds = if written < 1 << 31 { written + (1 << 32) } else { written }
  micros = (Int(ntp & 0xffff_ffff) * 1_000_000 + (1 << 31)) >> 32
  Moment.from_seconds(seconds - ntp_to_unix_seconds) + 1us * micros
}
