// Why the examples stay in the order of the hits.
part of session

proof fn dropping_keeps_order(hits: [Hit], was: [Hit], now: [Hit], dropped: Name) {
  require every name: Name {
    has_name(now, name) == (has_name(was, name) and name != dropped)
  }

  claim hits.filter(hit => has_name(was, hit.melody.name)).filter(hit => hit.melody.name != dropped)
    == hits.filter(hit => has_name(now, hit.melody.name))

  if hits.size > 0 {
    dropping_keeps_order(hits[..hits.size - 1], was, now, dropped)
  }
}
