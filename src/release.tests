const terms = Terms { min_sources: 3, long_wait: 240h }
const now = Moment.from_seconds(1_800_000_000)

fn held(source: Text, waited: Duration, allows_small_batch: Bool = false) -> Held {
  Held { source, id: "{waited}", terms, waiting_since: now - waited, allows_small_batch }
}

expect choose_batch([], now) == []

test "enough sources release everything, however new" {
  all = [held("ann", 0s), held("bo", 1h, true), held("ann", 2h), held("cy", 3h)]
  expect choose_batch(all, now) == all
}

test "several uploads under one token count as one source" {
  all = [held("ann", 1h), held("bo", 2h), held("ann", 3h), held("bo", 4h), held("ann", 999h)]
  expect choose_batch(all, now) == []
}

test "a small batch has only what has waited long, from sources who allow it" {
  due = held("ann", 240h, true)
  all = [held("bo", 999h), due, held("ann", 240h - 1ms, true)]
  expect choose_batch(all, now) == [due]
}

fn needing(source: Text, min_sources: MinSources) -> Held {
  Held { ..held(source, 1h), terms: Terms { ..terms, min_sources } }
}

test "leaving out one submission may leave too few sources for another" {
  all = [needing("ann", 2), needing("bo", 6), needing("cy", 5), needing("di", 4), needing("ed", 2)]
  expect choose_batch(all, now) == [all[0], all[4]]
  expect choose_batch(all[1..], now) == []
}

test "one who may go alone counts toward another's minimum" {
  all = [held("ann", 240h, true), needing("bo", 2)]
  expect choose_batch(all, now) == all
}

test "a clock that was set back makes no wait look long" {
  expect choose_batch([held("ann", -999h, true)], now) == []
}

test "a wait begins at the next round, whenever in the day it was confirmed" {
  midnight = now.round_down(24h)
  confirmed_at = midnight + each(0s, 1ms, 12h, 24h - 1ms)
  expect Promise { period: 24h, terms }.wait_begins(confirmed_at) == midnight + 24h
}

test "every order is about as likely as any other" {
  var counts = Map<Text, Int>()
  for _ in 0..24_000 {
    var batch: List<Held> = [held("a", 1h), held("b", 1h), held("c", 1h), held("d", 1h)]
    shuffle(edit batch)
    counts.increment(batch.map(each => copy each.source).join(""))
  }

  // 160 is five standard deviations.
  expect counts.size == 24 and counts.all((_, count) => 840 <= count <= 1_160)
}
