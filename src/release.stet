// Decides which of the held submissions go out in a round, and in what order.
import ./promises

// A batch of one source is what the minimum is there to prevent. At the upper end, half of a
// flood always has enough sources.
pub type MinSources = Int where 2 <= it <= 100

pub data Terms { min_sources: MinSources, long_wait: Duration }

// Rounds are due at each multiple of `period`. `flood_size` held submissions are too many to
// release in one change, so a round then takes half that many at a time.
// A change expires at most `sweep_size` drafts or tokens.
pub data Schedule {
  period: Duration,
  terms: Terms,
  keep_unused: Duration,
  flood_size: Size = 20_000,
  sweep_size: Size = 1_000,
} where period >= 1s

pub fn Schedule.next_round(self, now: Moment) -> Moment { round_after(now, @period) }

fn round_after(moment: Moment, period: Duration) -> Moment {
  require period >= 1s

  moment.round_down(period) + period
}

// The settings that a source confirmed under, which later ones can't weaken.
pub data Promise { period: Duration, terms: Terms } where period >= 1s

pub fn Schedule.promise(self) -> Promise { Promise { period: @period, terms: @terms } }

// A wait counts from the next round. If it counted from the confirmation itself, it could end for
// the morning's submissions a round before the evening's, and so show which came first.
pub fn Promise.wait_begins(self, confirmed_at: Moment) -> Moment {
  round_after(confirmed_at, @period)
}

pub fn Promise.own_terms(self, present: Terms) -> Terms {
  Terms {
    min_sources: max(@terms.min_sources, present.min_sources),
    long_wait: max(@terms.long_wait, present.long_wait),
  }
}

// A confirmed submission, with its own terms and its source's present choice.
pub data Held {
  source: Text,
  id: Text,
  terms: Terms,
  waiting_since: Moment,
  allows_small_batch: Bool,
}

pub fn Held.key(self) -> (Text, Text) { (copy @source, copy @id) }

pub fn Held.may_go_among(self, source_count: Int, now: Moment) -> Bool {
  source_count >= @terms.min_sources
    or (@allows_small_batch and now - @waiting_since >= @terms.long_wait)
}

// Returns the submissions to release as one batch, which may be none of them.
pub fn choose_batch(held: [Held], now: Moment) -> List<Held> {
  // It's all that may go among as many sources as it has, and no set that may go has more sources.
  claim result == held.filter(each => each.may_go_among(sources_of(result).size(), now))
  claim every group: List<Text> {
    if may_go_together(group, held, now) { SpecSet.of(group).size() <= sources_of(result).size() }
  }

  // Nobody ends up in a batch below their minimum against their will, or before their long wait.
  claim every chosen in result {
    sources_of(result).size() >= chosen.terms.min_sources
      or (chosen.allows_small_batch and now - chosen.waiting_since >= chosen.terms.long_wait)
  }

  // One source can't fill a batch, however much they send.
  claim every chosen in result {
    chosen.allows_small_batch or any other in result { other.source != chosen.source }
  }

  // Leaving some out may leave too few sources for others, so this repeats until the count holds.
  var source_count = count_sources(held)
  prove every group: List<Text> {
    if may_go_together(group, held, now) { SpecSet.of(group).size() <= source_count }
  } by {
    promises.count_no_more(group, held.map(each => copy each.source))
  }

  loop {
    invariant every group: List<Text> {
      if may_go_together(group, held, now) { SpecSet.of(group).size() <= source_count }
    }

    batch = held.filter(each => each.may_go_among(source_count, now))
    left = count_sources(batch)
    prove every group: List<Text> {
      if may_go_together(group, held, now) { SpecSet.of(group).size() <= left }
    } by {
      promises.count_no_more(group, batch.map(each => copy each.source))
    }

    if left == source_count { return batch }
    source_count = left
  }
}

// Whether each of these sources has a submission that may go out among them.
pub spec fn may_go_together(group: [Text], held: [Held], now: Moment) -> Bool {
  every source in group {
    any each in held {
      each.source == source and each.may_go_among(SpecSet.of(group).size(), now)
    }
  }
}

fn count_sources(held: [Held]) -> Size {
  claim result == sources_of(held).size()

  Set.of(held.map(each => copy each.source)).size
}

spec fn sources_of(held: [Held]) -> SpecSet<Text> { SpecSet.of(held.map(each => copy each.source)) }

// A Fisher-Yates shuffle that draws each step from the system, so that there's no seed from which
// a reporter could work out the order that it began with.
pub fn shuffle(edit batch: List<Held>) {
  claim is_permutation(batch, old batch)

  for last in reverse 1..batch.size { batch.swap(last, Random.below(last + 1)) }
}
