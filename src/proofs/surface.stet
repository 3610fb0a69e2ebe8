part of surface

pub proof fn alike_are_same(these: [Facet], those: [Facet]) {
  require these.size == those.size, every i, facet in these { is_like(facet, those[i]) }
  claim are_same(these, those)

  prove every facet: Facet { times(these, facet) == times(those, facet) } by {
    prove every i, each in these { is_like(each, facet) == is_like(those[i], facet) }
    prove every n in 0..these.size + 1 { times(these[..n], facet) == times(those[..n], facet) }
  }
}

pub proof fn reordered_are_same(these: [Facet], those: [Facet]) {
  require is_permutation(these, those)
  claim are_same(these, those)
}
