// Facts about lists that the proofs share.

pub proof fn same_items_once_each<T: Exact>(these: [T], those: [T]) {
  require these.all_distinct(item => item) and those.all_distinct(item => item)
  require every item in these { those.has(item) }
  require every item in those { these.has(item) }
  claim is_permutation(these, those)
  claim every item in those { these.count_of(item) == 1 }

  prove every item in these + those { these.count_of(item) == 1 and those.count_of(item) == 1 }
}

pub proof fn sums_agree<A: Exact, B: Exact>(
  these: [A],
  f: fn(A) -> Int,
  those: [B],
  g: fn(B) -> Int,
) {
  require these.size == those.size
  require every at in 0..these.size { f(these[at]) == g(those[at]) }
  claim these.sum(f) == those.sum(g)

  if these.size > 0 { sums_agree(these[1..], f, those[1..], g) }
}
