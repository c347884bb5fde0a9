// Which packets are marked lost, when the network delays, doubles, shuffles or drops them.
import ./marker { Seconds }
import ./packets
import ./show { JitterMillis, Sender, Show, outline, window }

const ann = Sender {}

test "a packet is lost only if it misses its window" {
  var show = Show {}
  show.send(ann, 0, 50)
  show.send(ann, 52, 100)

  // Packet 52 opens the window for both.
  show.add(20ms * 52 + window, ann.packet(50))
  show.add(20ms * 52 + window + 1us, ann.packet(51))
  expect outline(show.play()) == ["1 starts at 0", "1 lost 1 at 1.02", "1 ends at 2: shutdown"]
}

test "the window can be any length" {
  wait = each(0s, 20ms, 3s, 10s)
  var show = Show { window: wait }
  show.send(ann, 0, 600)
  show.send(ann, 602, 1200)
  show.add(20ms * 602 + wait, ann.packet(600))
  show.add(20ms * 602 + wait + 1us, ann.packet(601))
  expect outline(show.play()) == ["1 starts at 0", "1 lost 1 at 12.02", "1 ends at 24: shutdown"]
}

test "an outage of just under five minutes is a dropout, even beside other sources" {
  var show = Show {}
  show.send(ann, 0, 50)
  for ssrc in 1000..1100 { show.send(Sender { ssrc: u32(ssrc), start: 10s }, 0, 1) }
  show.send(ann, 15_040, 15_050)
  expect outline(show.play()) == ["1 starts at 0", "1 lost 14990 at 1", "1 ends at 301: shutdown"]
}

test "a two-minute outage is a dropout" {
  var show = Show {}
  show.send(ann, 0, 50)
  show.send(ann, 6050, 6100)
  expect outline(show.play()) == ["1 starts at 0", "1 lost 6000 at 1", "1 ends at 122: shutdown"]
}

test "an outage is a dropout, however short the packets are" {
  packet_time = each(1ms, 2.5ms, 10ms, 120ms)
  (sender, count) = (Sender { packet_time }, 30s / packet_time)
  var show = Show {}
  show.send(sender, 0, 50)
  show.send(sender, 50 + count, 100 + count)
  expect show.play() is [:segment_start(_), :dropout(gap), :segment_end(end)]
    and gap.packets == count
    and gap.duration == 30
    and end.received == 100
}

test "an outage just after the first packet is a dropout" {
  var show = Show {}
  show.send(ann, 0, 1)
  show.send(ann, 271, 273)
  expect outline(show.play()) == ["1 starts at 0", "1 lost 270 at 0.02", "1 ends at 5.46: shutdown"]
}

test "five minutes of silence end a segment" {
  var show = Show {}
  show.send(ann, 0, 50)
  show.send(ann, 20_000, 20_050)
  expect outline(show.play())
    == ["1 starts at 0", "1 ends at 1: silence", "2 starts at 400", "2 ends at 401: shutdown"]
}

test "the first packet to come may have overtaken a hundred" {
  (sender, overtaken) = (Sender { packet_time: 1ms, sequence: 65_500 }, each(1, 4, 100))
  var show = Show {}
  show.send(sender, overtaken, 400)
  for index in 0..overtaken { show.add(1ms * overtaken + window, sender.packet(index)) }
  expect show.play() is [:segment_start(start), :segment_end(end)]
    and start.sequence == sender.sequence
    and end.received == 400
}

test "first packets that come too late don't pass for a restart when the guest mutes" {
  var show = Show {}
  show.send(ann, 0, 2, delay: 300ms)
  show.send(ann, 2, 13)
  show.send(ann.after_mute(1.74s), 13, 63)
  expect outline(show.play()) == ["1 starts at 0.04", "1 ends at 3: shutdown"]
}

test "late first packets don't push out the ones that overtook them" {
  var show = Show { window: 0s }
  for index in 14..=20 { show.add(410ms - 1ms * (index - 14), ann.packet(index)) }
  show.send(ann, 21, 50)
  expect outline(show.play()) == ["1 starts at 0.4", "1 ends at 1: shutdown"]
}

test "packets from far before the first don't move a segment's start once it's announced" {
  sender = Sender { packet_time: 1ms }
  var show = Show {}
  show.send(sender, 150, 400)
  show.send(sender, 0, 100, delay: 160ms)
  expect outline(show.play()) == ["1 starts at 0.15", "1 ends at 0.4: shutdown"]
}

test "packets that each come alone, after a loss and off their time, all count" {
  var show = Show {}
  show.send(ann, 0, 50)
  for step in 1..=40 {
    show.send(ann, 50 * step, 50 * step + 1, delay: 500ms * (step % 2))
  }

  show.send(ann, 2050, 2052)
  expect show.play().last() is some(:segment_end(end)) and end.received == 92 and end.lost == 1960
}

test "lost packets that turn up much later, in a mute, aren't a restart" {
  var show = Show {}
  show.send(ann, 0, 1)
  show.send(ann, 199, 202, delay: each(5.02s, 1m))
  show.send(ann, 202, 204)
  expect outline(show.play()) == ["1 starts at 0", "1 lost 201 at 0.02", "1 ends at 4.08: shutdown"]
}

// What the network does to a packet.
type Fate = delayed(JitterMillis) | doubled(JitterMillis, JitterMillis) | dropped | far_too_late

// How many packets there are before the counters wrap.
type Headroom = Int where 0 <= it <= 40

test "whatever the network does, exactly the missing packets are marked" (
  fates: List<Fate>,
  sequence_wrap: Headroom,
  timestamp_wrap: Headroom,
) {
  sender = Sender { sequence: u16.wrap(-sequence_wrap), timestamp: u32.wrap(-960 * timestamp_wrap) }
  var show = Show {}, missing = List<Int>()
  show.send(sender, 0, 1)
  for at, fate in fates {
    index = at + 1
    match fate {
      :delayed(delay) => show.send(sender, index, index + 1, 1ms * delay)
      :doubled(one, other) => for delay in [one, other] {
        show.send(sender, index, index + 1, 1ms * delay)
      }
      :dropped => missing.push(index)
      :far_too_late => {
        show.send(sender, index, index + 1, 20ms * fates.size + 1s)
        missing.push(index)
      }
    }
  }

  show.send(sender, fates.size + 1, fates.size + 3)

  markers = show.play()
  [:segment_start(start), .., :segment_end(end)] = markers else panic("expected a segment")
  expect start.sequence == sender.sequence and end.media == Seconds(0.02) * (fates.size + 3)
  expect end.lost == missing.size and end.received == fates.size + 3 - missing.size

  var marked = List<Int>()
  for marker in markers[1..markers.size - 1] {
    :dropout(gap) = marker else panic("expected only one segment")
    first = Int(gap.sequence -% sender.sequence)
    expect gap.at == Seconds(0.02) * first and gap.duration == Seconds(0.02) * gap.packets
    for index in first..first + gap.packets { marked.push(index) }
  }

  expect marked == missing
}

// Any packet can be slow, including the first, by up to the 5 s at which counters are unrelated.
type Lag = Int where 0 <= it < 5000
type Trip = prompt | slow(Lag) | twice(Lag, Lag) | never_comes
type Rest = Int where 0 <= it <= 30
type WindowMillis = Int where 0 <= it <= 10_000

test "however packets are shuffled, they make one segment, and none that's in time is lost" (
  trips: List<(Trip, Rest)>,
  window_ms: WindowMillis,
) {
  (wait, packet_ms) = (each(window, 1ms * window_ms), each(1, 20, 120))
  var show = Show { window: wait }, arrivals = List<(Int, Duration)>(), sent_ms = 0
  for index, (trip, rest) in trips {
    lags: List<Int> = match trip {
      :prompt => [0]
      :slow(lag) => [lag]
      :twice(one, other) => [one, other]
      :never_comes => []
    }

    for lag in lags {
      show.add(1ms * (sent_ms + lag), packets.media(ann.ssrc, u16(index), u32(48 * sent_ms)))
      arrivals.push((index, 1ms * (sent_ms + lag)))
    }

    sent_ms += packet_ms * (1 + rest)
  }

  markers = show.play(linger: 11s)
  expect markers.count(marker => marker is :segment_start(_)) <= 1
  for marker in markers {
    :dropout(gap) = marker else continue
    for (index, at) in arrivals {
      if not (gap.sequence <= index < gap.sequence + gap.packets) { continue }
      expect arrivals.any(((other, sooner)) => other > index and at - sooner > wait)
    }
  }
}

// What a sender does next. A key press (RFC 4733) holds its timestamp while the time goes on.
// No key is held for 5 s here, and no mute lasts five minutes, since those begin a segment.
type MuteSlots = Int where 1 <= it <= 400
type Utterance = speech | long_packet | key_press | after_mute(MuteSlots)

test "exactly the missing packets are marked when the sender mutes, or its packets vary" (
  steps: List<(Utterance, Fate)>,
) {
  var show = Show {}, missing = List<Int>(), slot = 20, timestamp = 0
  show.send(Sender { sequence: u16.wrap(-20), timestamp: 0 }, 0, 20)
  for index, (utterance, fate) in steps {
    if utterance is :after_mute(slots) and 20ms * slot < 3m { slot += slots }
    if utterance != :key_press or index % 200 == 0 { timestamp = 960 * slot }
    packet = packets.media(ann.ssrc, u16(index), u32(timestamp))
    match fate {
      :delayed(delay) => show.add(20ms * slot + 1ms * delay, packet)
      :doubled(one, other) => for delay in [one, other] {
        show.add(20ms * slot + 1ms * delay, packet)
      }
      :dropped | :far_too_late => missing.push(index)
    }

    slot += if utterance == :long_packet { 6 } else { 1 }
  }

  ending = Sender { sequence: u16(steps.size), timestamp: u32(960 * slot), start: 20ms * slot }
  show.send(ending, 0, 20)

  markers = show.play()
  var marked = List<Int>()
  for marker in markers[1..markers.size - 1] {
    :dropout(gap) = marker else panic("expected only one segment")
    for index in 0..gap.packets { marked.push(gap.sequence + index) }
  }

  expect marked == missing
  expect markers.last() is some(:segment_end(end))
    and end.received == 40 + steps.size - missing.size
}
