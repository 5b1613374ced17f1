// Decides which of the held submissions go out in a round, and in what order.

// A batch of one source is what the minimum is there to prevent. At the upper end, half of a
// flood always has enough sources.
pub type MinSources = Int where 2 <= it <= 100

pub data Terms { min_sources: MinSources, long_wait: Duration }

// Rounds are due at each multiple of `period`. `flood_size` held submissions are too many to
// release in one change, so a round then takes half that many at a time.
pub data Schedule { period: Duration, terms: Terms, flood_size: Size = 20_000 } where period >= 1s

// A wait counts from the next round. If it counted from the confirmation itself, it could end for
// the morning's submissions a round before the evening's, and so show which came first.
pub fn Schedule.wait_begins(self, confirmed_at: Moment) -> Moment {
  confirmed_at.round_down(@period) + @period
}

// A confirmed submission, with its source's present choice.
pub data Held { source: Text, id: Text, waiting_since: Moment, allows_small_batch: Bool }

pub fn Held.key(self) -> (Text, Text) { (copy @source, copy @id) }

// Returns the submissions to release as one batch, which may be none of them.
pub fn choose_batch(held: [Held], terms: Terms, now: Moment) -> List<Held> {
  // With enough sources everything goes out, and otherwise just what may go in a small batch.
  claim if sources_of(held).size() >= terms.min_sources {
    result == held
  } else {
    result == held.filter(
      each => each.allows_small_batch and now - each.waiting_since >= terms.long_wait
    )
  }

  // Nobody ends up in a batch below the minimum against their will, or before a long wait.
  claim every chosen in result {
    sources_of(result).size() >= terms.min_sources
      or (chosen.allows_small_batch and now - chosen.waiting_since >= terms.long_wait)
  }

  // One source can't fill a batch, however much they send.
  claim every chosen in result {
    chosen.allows_small_batch or any other in result { other.source != chosen.source }
  }

  sources = Set.of(held.map(each => copy each.source))
  proof pigeonhole(sources.keys(), source => source, sources_of(held).keys())
  proof pigeonhole(sources_of(held).keys(), source => source, sources.keys())
  if sources.size >= terms.min_sources { return copy held }
  held.filter(each => each.allows_small_batch and now - each.waiting_since >= terms.long_wait)
}

spec fn sources_of(held: [Held]) -> SpecSet<Text> { SpecSet.of(held.map(each => copy each.source)) }

// A Fisher-Yates shuffle that draws each step from the system, so that there's no seed from which
// a reporter could work out the order that it began with.
pub fn shuffle(edit batch: List<Held>) {
  claim is_permutation(batch, old batch)

  for last in reverse 1..batch.size { batch.swap(last, Random.below(last + 1)) }
}
