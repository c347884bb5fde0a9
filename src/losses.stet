// Gathers a segment's dropouts into the bursts that get a label each.
import ./layout { Layout }
import ./place { Place }
import ./session_record { Loss }

// Dropouts that share a label. It begins with `first`, and ends with `furthest`.
pub data Burst { first: Loss, furthest: Loss, duration: i128, packets: i128 }

// Returns where its first and last audio go. A slip may put the last before the first.
pub fn Burst.ends_in(self, layout: Layout) -> (Place, Place) {
  (
    layout.place_of(@first.media) else Place(@first.at),
    layout.place_of(@furthest.end()) else Place(@furthest.at + @furthest.duration),
  )
}

// `brief` is the first burst that's too short for a label, with the totals of all such bursts.
pub data Losses { long: List<Burst> = [], brief: Burst? = none }

spec fn Losses.packets(self) -> Int { @long.sum(burst => burst.packets) + (@brief?.packets else 0) }

spec fn Losses.duration(self) -> Int {
  @long.sum(burst => burst.duration) + (@brief?.duration else 0)
}

// A burst that's over is left out before the brief ones are summed, so it takes none of them along.
pub fn losses_of(
  dropouts: [Loss],
  join: Duration,
  min: Duration,
  is_over: fn(Burst) -> Bool,
) -> Losses {
  // No other packet is left out or counted twice, and nor is any of the lost time.
  spec over = bursts_of(dropouts, join).filter(is_over)
  claim result.packets() + over.sum(burst => burst.packets) == dropouts.sum(loss => loss.packets)
  claim result.duration() + over.sum(burst => burst.duration) == dropouts.sum(loss => loss.duration)

  bursts = bursts_of(dropouts, join)
  var losses = Losses {}
  for index, burst in bursts {
    invariant losses.packets() + bursts[..index].filter(is_over).sum(done => done.packets)
      == bursts[..index].sum(done => done.packets)
    invariant losses.duration() + bursts[..index].filter(is_over).sum(done => done.duration)
      == bursts[..index].sum(done => done.duration)

    if is_over(burst) { continue }
    if burst.duration >= min.micros() {
      losses.long.push(burst)
    } else if edit losses.brief is some(brief) {
      brief.duration += burst.duration
      brief.packets += burst.packets
    } else {
      losses.brief = burst
    }
  }

  losses
}

fn bursts_of(dropouts: [Loss], join: Duration) -> List<Burst> {
  claim result.sum(burst => burst.packets) == dropouts.sum(loss => loss.packets)
  claim result.sum(burst => burst.duration) == dropouts.sum(loss => loss.duration)

  var bursts = List<Burst>()
  for loss in dropouts.sorted_by(loss => (loss.media, loss.duration, loss.at)) {
    if edit bursts.last() is some(burst) and loss.media - burst.furthest.end() <= join.micros() {
      burst.duration += loss.duration
      burst.packets += loss.packets
      if loss.end() > burst.furthest.end() { burst.furthest = loss }
    } else {
      bursts.push(Burst {
        first: loss,
        furthest: loss,
        duration: loss.duration,
        packets: loss.packets,
      })
    }
  }

  bursts
}
