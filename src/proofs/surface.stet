part of surface

pub proof fn alike_are_same(these: [Facet], those: [Facet]) {
  require these.size == those.size, every i, facet in these { is_like(facet, those[i]) }
  claim are_same(these, those)

  prove every facet: Facet { times(these, facet) == times(those, facet) } by {
    prove every i, each in these { is_like(each, facet) == is_like(those[i], facet) }
    prove every n in 0..these.size + 1 { times(these[..n], facet) == times(those[..n], facet) }
  }
}

pub proof fn reordered_are_same(these: [Facet], those: [Facet]) {
  require is_permutation(these, those)
  claim are_same(these, those)
}

// A total is the same for the same facets, if it doesn't depend on which corner comes first.
pub proof fn same_have_one_sum(these: [Facet], those: [Facet], value: fn(Facet) -> Int) {
  require are_same(these, those)
  require every facet: Facet { value(rolled(facet)) == value(facet) }
  decreases these.size
  claim these.sum(value) == those.sum(value) and these.size == those.size

  if these.size == 0 {
    prove if those.size > 0 { times(those, those[0]) > times(these, those[0]) }
    return
  }

  first = these[0]
  prove times(those, first) > 0
  if those.find_where(each => is_like(each, first)) is some(at) {
    prove every facet: Facet { times(these[1..], facet) == times(those.without(at), facet) } by {
      prove is_like(those[at], facet) == is_like(first, facet)
      prove times(these, facet) == times(those, facet)
    }

    prove value(those[at]) == value(first)
    sum_without(those, at, value)
    same_have_one_sum(these[1..], those.without(at), value)
  }
}
