import codec
import time

fn bytes(hex: Str) -> List<u8> { codec.from_hex(hex.replace(" ", "")) else panic("bad hex") }

// The time is the one in RFC 3550's figure 2. The report has one reception block.
const report = "81c8000c 00000007 b44db705 20000000 00015f90 00000032 00001f40"
  + "00000009 00000000 00000064 00000000 00000000 00000000"

const description = "81ca0003 00000007 0103616e 6e000000"
const goodbye = "82cb0003 00000007 00000008 03627965"

fn moment(text: Str) -> Moment { time.parse(text) else panic("bad time") }

test "a compound packet gives its reports and goodbyes" {
  datagram = bytes(report + description + goodbye)
  wall_time = moment("1995-11-10T11:33:25.125Z")
  expect is_rtcp(datagram)
  expect parse(datagram)
    == [:report(SenderReport { ssrc: 7, wall_time, timestamp: 90_000 }), :goodbye(7), :goodbye(8)]
}

test "a receiver report, and a sender report with no wall clock, say nothing" {
  expect parse(bytes("80c90001 00000007" + description)) == []
  expect parse(bytes("80c80006 00000007 00000000 00000000 00015f90 00000032 00001f40")) == []
}

test "one malformed part spoils the whole datagram" {
  flaw = each(
    "81ca0003 00000007",                // It's cut short.
    "41ca0000",                         // It has another version.
    "82cb0001 00000007",                // It names fewer sources than it counts.
    "80c80001 00000007",                // The report has no times.
    "80000001 00112233 44556677 8899",  // It ends as SRTCP does.
  )
  expect parse(bytes(report + flaw)) is none
}

test "media isn't taken for RTCP, even with its marker bit set" {
  expect not is_rtcp([0x80, each(0, 8, 111, 0x80, 0x80 + 96, 0x80 + 127)])
}

test "no kind of RTCP is taken for media" { expect is_rtcp([0x80, u8(each(192..=223))]) }

test "the padding bit isn't part of the count" {
  expect parse(bytes("a1cb0002 00000007 00000004")) == [:goodbye(7)]
}

test "the wall clock goes on when NTP's seconds wrap" {
  expect from_ntp(0xffff_ffff << 32) == moment("2036-02-07T06:28:15Z")
  expect from_ntp(1 << 32) == moment("2036-02-07T06:28:17Z")
}
