// Facts about sums in general, for the proofs in other files. None of this runs.

// A list's items can be counted, or added up, by their numbers instead.
pub proof fn counts_alike<T: Exact>(
  items: [T],
  origin: Int,
  by_item: fn(T) -> Bool,
  by_number: fn(Int) -> Bool,
) {
  require every i, item in items { by_item(item) == by_number(origin + i) }
  claim items.count(by_item) == range_list(origin, origin + items.size).count(by_number)

  if items.size > 0 {
    counts_alike(items[..items.size - 1], origin, by_item, by_number)
  }
}

pub proof fn sums_alike<T: Exact>(
  items: [T],
  origin: Int,
  by_item: fn(T) -> Int,
  by_number: fn(Int) -> Int,
) {
  require every i, item in items { by_item(item) == by_number(origin + i) }
  claim items.sum(by_item) == range_list(origin, origin + items.size).sum(by_number)

  if items.size > 0 {
    sums_alike(items[..items.size - 1], origin, by_item, by_number)
  }
}

// A sum over some minutes can be taken part by part, if the parts are in order and nothing that
// counts falls between them.
pub proof fn parts_add_up<T: Exact>(
  parts: [T],
  start: Int,
  until: Int,
  from: fn(T) -> Int,
  to: fn(T) -> Int,
  by_part: fn(T) -> Int,
  by_minute: fn(Int) -> Int,
) {
  require start <= until
  require every part in parts { start <= from(part) <= to(part) <= until }
  require every part in parts {
    by_part(part) == range_list(from(part), to(part)).sum(by_minute)
  }

  require every later in 0..parts.size {
    every earlier in 0..later { to(parts[earlier]) <= from(parts[later]) }
  }

  require every minute in start..until {
    by_minute(minute) == 0 or any part in parts { from(part) <= minute < to(part) }
  }

  claim parts.sum(by_part) == range_list(start, until).sum(by_minute)

  if parts.last() is some(last) {
    parts_add_up(parts[..parts.size - 1], start, from(last), from, to, by_part, by_minute)
    range_list_join(start, from(last), to(last))
    range_list_join(start, to(last), until)
    sum_bounds(range_list(to(last), until), by_minute, 0, 0)
  } else {
    sum_bounds(range_list(start, until), by_minute, 0, 0)
  }
}

// Two lists with no repeats have the same sum, if whatever is in only one of them counts for
// nothing.
pub proof fn same_terms_add_up(ids: [Text], other_ids: [Text], term: fn(Text) -> Int) {
  require has_no_repeats(ids), has_no_repeats(other_ids)
  require every id in ids { term(id) == 0 or other_ids.has(id) }
  require every id in other_ids { term(id) == 0 or ids.has(id) }
  decreases ids.size
  claim ids.sum(term) == other_ids.sum(term)

  if ids.last() is some(last) {
    if other_ids.find(last) is some(at) {
      same_terms_add_up(ids[..ids.size - 1], other_ids.without(at), term)
      sum_without(other_ids, at, term)
    } else {
      same_terms_add_up(ids[..ids.size - 1], other_ids, term)
    }
  } else {
    sum_bounds(other_ids, term, 0, 0)
  }
}

pub spec fn has_no_repeats(ids: [Text]) -> Bool {
  every later in 0..ids.size {
    every earlier in 0..later { ids[earlier] != ids[later] }
  }
}
