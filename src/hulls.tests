import random

type AnchorCount = Int where 2 <= it <= 300
type Spread = Int where 1 <= it <= 5

// The steps are small, so that many anchors tie, lie in a line or have the same `media`.
test "the worst anchor is the first that a scan finds" (
  count: AnchorCount,
  spread: Spread,
  seed: u32,
) {
  var rng = random.new(seed), anchors: List<Anchor> = [Anchor { media: 0, at: 0 }]
  while anchors.size < count {
    Anchor { media, at } = anchors[anchors.size - 1]
    anchors.push(Anchor { media: media + rng.below(spread + 1), at: at + 1 + rng.below(spread) })
  }

  hulls = Hulls.new(anchors, 0, count - 1)
  for _ in 0..20 {
    from = rng.below(count - 1)
    to = from + 1 + rng.below(count - 1 - from)
    (first, last) = (anchors[from], anchors[to])
    errors = anchors[from..to].map(anchor => {
      (
        first.at * (last.media - anchor.media)
          + last.at * (anchor.media - first.media)
          - anchor.at * (last.media - first.media)
      ).abs()
    })

    expect errors.find(errors.max() else 0) == hulls.worst(anchors, from, to) - from
  }
}

test "of two that are as far out on either side, the earlier is the worst" {
  (sign, first) = (each(1, -1), each(1..199))
  anchors = List.filled_by(201, index => {
    error = if index == first { sign } else if index == first + 1 { -sign } else { 0 }
    Anchor { media: 10 * index, at: 10 * index + error }
  })

  expect Hulls.new(anchors, 0, 200).worst(anchors, 0, 200) == first
}
