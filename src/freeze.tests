// A guest whose audio freezes for a few seconds, while their wall clock goes on.
import ./marker { seconds }
import ./show { Sender, Show, alignments, brief, labeled, outline }

const ann = Sender { start: 1s }

test "a freeze is followed at once, although the delay changes with it" {
  (delay, offset, slip) = each((40ms, 4.04s, "+2.940"), (700ms, 4.1s, "+3.000"))
  var show = Show {}
  show.talk(ann, 0, 740, 100ms)
  show.talk(ann.after_freeze(3s), 740, 2100, delay)
  show.talk(ann.after_freeze(3s), 2110, 4000, delay)

  markers = show.play()
  aligned = alignments(markers)[3]
  expect aligned.media == 15 and aligned.jump == -3 and aligned.offset == seconds(offset)
  expect outline(markers).has("1 lost 10 at {brief(seconds(offset + 42s))}")

  // A network that stays slower is still followed after 12 reports.
  slips = labeled(markers).filter(label => label.contains("slipped"))
  expect slips[0].ends_with("audio 10.000 to 15.000, slipped {slip} s")
  expect slips.size == if delay == 40ms { 1 } else { 2 }
}

test "a corrected wall clock isn't a freeze because the delay grows a little" {
  corrected = Sender { ..ann, clock: ann.clock + 3s }
  var show = Show {}
  show.talk(ann, 0, 740, 100ms)
  show.talk(corrected, 740, 2100, 160ms)
  show.talk(corrected, 2110, 2500, 160ms)

  markers = show.play()
  expect alignments(markers).all(aligned => aligned.offset == 1.1)
  expect outline(markers).has("1 lost 10 at 43.1")
}
