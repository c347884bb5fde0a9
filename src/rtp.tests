const fields: List<u8> = [111, 0xff, 0xfe, 0, 0, 3, 0xc0, 0xca, 0xfe, 0xba, 0xbe]
const header = Header { ssrc: 0xcafe_babe, sequence: 65_534, timestamp: 960 }

fn packet(flags: u8, rest: [u8]) -> List<u8> { concat([[flags], fields, rest]) }

test "a header is read with or without its audio" {
  expect parse(packet(0x80, "audio")) == header
  expect parse(packet(0x80, [])) == header
}

test "padding isn't checked, since it may be encrypted" {
  expect parse(packet(0xa0, [1, 2, 255])) == header
}

test "the contributors and the extension have to be whole" {
  whole = packet(0x91, [0, 0, 0, 7, 0xbe, 0xde, 0, 1, 1, 2, 3, 4])
  expect parse(whole) == header
  expect parse(whole[..each(0..whole.size)]) is none
}

test "there can be fifteen contributors" {
  whole = packet(0x8f, List.filled(60, u8(0)))
  expect parse(whole) == header and parse(whole[..whole.size - 1]) is none
}

test "other versions are refused" {
  expect parse(packet(each(0x00, 0x40, 0xc0), "audio")) is none
}
