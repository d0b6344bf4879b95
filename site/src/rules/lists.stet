// A fact about lists that the proofs share.

pub proof fn same_items_once_each<T: Exact>(these: [T], those: [T]) {
  require these.all_distinct(item => item) and those.all_distinct(item => item)
  require every item in these { those.has(item) }
  require every item in those { these.has(item) }
  claim is_permutation(these, those)
  claim every item in those { these.count_of(item) == 1 }

  prove every item in these + those { these.count_of(item) == 1 and those.count_of(item) == 1 } by {
    counted_once(these, item)
    counted_once(those, item)
  }
}

proof fn counted_once<T: Exact>(items: [T], wanted: T) {
  require items.all_distinct(item => item)
  claim items.count_of(wanted) == if items.has(wanted) { 1 } else { 0 }

  if items.size > 0 { counted_once(items[..items.size - 1], wanted) }
}
