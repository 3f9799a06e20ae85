// Why enclosing one group leaves the halos of the others as they were.
part of halos

proof fn adds_a_halo(
  done: [Shortage],
  next: Shortage,
  layer: Layer,
  before: [Goal; kind_count],
  after: [Goal; kind_count],
  office: Office,
) {
  require has_a_halo_each(done, before, office) and is_empty(layer, before)
  require every shortage in done {
    shortages.share_nothing(shortage.kinds, next.kinds, office) and shortage.kinds.has(true)
  }

  require every kind in 0..kind_count {
    after[kind] == before[kind].joining(layer, kind, next.kinds, office)
  }

  claim has_a_halo_each(done + [next], after, office)

  prove holds_just(layer, next.kinds, after, office)
  prove every shortage in done {
    every other in 0..layer_count {
      if holds_just(other, shortage.kinds, before, office) {
        holds_just(other, shortage.kinds, after, office)
      }
    }
  }
}
