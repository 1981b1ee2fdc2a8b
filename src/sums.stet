// Facts about sums in general, for the proofs in findings_lemmas.stet. None of this runs.

// A list's items can be counted, or added up, by their numbers instead.
pub proof fn counts_alike<T: Exact>(
  items: [T],
  origin: Int,
  by_item: fn(T) -> Bool,
  by_number: fn(Int) -> Bool,
) {
  require every i, item in items { by_item(item) == by_number(origin + i) }
  claim items.count(by_item) == range_list(origin, origin + items.size).count(by_number)

  if items.size > 0 {
    counts_alike(items[..items.size - 1], origin, by_item, by_number)
  }
}

pub proof fn sums_alike<T: Exact>(
  items: [T],
  origin: Int,
  by_item: fn(T) -> Int,
  by_number: fn(Int) -> Int,
) {
  require every i, item in items { by_item(item) == by_number(origin + i) }
  claim items.sum(by_item) == range_list(origin, origin + items.size).sum(by_number)

  if items.size > 0 {
    sums_alike(items[..items.size - 1], origin, by_item, by_number)
  }
}

// A sum over some minutes can be taken part by part, if the parts are in order and nothing that
// counts falls between them.
pub proof fn parts_add_up<T: Exact>(
  parts: [T],
  start: Int,
  until: Int,
  from: fn(T) -> Int,
  to: fn(T) -> Int,
  by_part: fn(T) -> Int,
  by_minute: fn(Int) -> Int,
) {
  require start <= until
  require every part in parts { start <= from(part) <= to(part) <= until }
  require every part in parts {
    by_part(part) == range_list(from(part), to(part)).sum(by_minute)
  }

  require every later in 0..parts.size {
    every earlier in 0..later { to(parts[earlier]) <= from(parts[later]) }
  }

  require every minute in start..until {
    by_minute(minute) == 0 or any part in parts { from(part) <= minute < to(part) }
  }

  claim parts.sum(by_part) == range_list(start, until).sum(by_minute)

  if parts.last() is some(last) {
    parts_add_up(parts[..parts.size - 1], start, from(last), from, to, by_part, by_minute)
    range_list_join(start, from(last), to(last))
    range_list_join(start, to(last), until)
    sum_bounds(range_list(to(last), until), by_minute, 0, 0)
  } else {
    sum_bounds(range_list(start, until), by_minute, 0, 0)
  }
}
