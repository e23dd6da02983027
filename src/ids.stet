// Lists of ids in a fixed order. What a reader is sent goes in this order, so that it depends only
// on which ids there are, and not on where they were found.

// Each id once, oldest first.
pub fn in_order(ids: [Text]) -> List<Text> {
  claim every id: Text { result.has(id) == ids.has(id) }
  claim is_in_order(result)

  sorted_ids = ids.sorted()
  var found = List<Text>()
  for done, id in sorted_ids {
    invariant is_in_order(found)
    invariant every other: Text { found.has(other) == sorted_ids[..done].has(other) }

    if found.last() != id { found.push(id) }
  }

  found
}

expect in_order(["b", "a", "c", "b"]) == ["a", "b", "c"]

pub spec fn is_in_order(ids: [Text]) -> Bool {
  every j in 0..ids.size {
    every i in 0..j { ids[i] < ids[j] }
  }
}

pub proof fn have_one_order(ids: [Text], others: [Text]) {
  require is_in_order(ids) and is_in_order(others)
  require every id: Text { ids.has(id) == others.has(id) }
  claim ids == others

  if ids.size > 0 {
    prove others.has(ids[0]) and ids.has(others[0])
    prove ids[0] == others[0]
    have_one_order(ids[1..], others[1..])
  } else {
    prove others.size == 0 or ids.has(others[0])
  }
}
