// Builds datagrams as a sender would. It shares nothing with the parsers.

pub fn media(ssrc: u32, sequence: u16, timestamp: u32) -> List<u8> {
  var bytes: List<u8> = [0x80, 111]
  bytes.put_be16(sequence)
  bytes.put_be32(timestamp)
  bytes.put_be32(ssrc)
  bytes.extend("audio")
  bytes
}
