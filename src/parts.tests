import ./site { Site }

// Adds sites such as a0, a1 and a2, each of which shares a server with the next.
fn add_chain(edit state: State, prefix: Str, length: Int) {
  for i in 0..length {
    servers: List<Text> = ["{prefix}{i}", "{prefix}{i + 1}"]
    state.sites.put("{prefix}{i}", Site { group: "one", servers })
  }
}

test "every part but the largest is found whole, however many rounds that takes" {
  lengths = [each(1, 2, 7, 8, 40), each(1, 8, 9, 40), each(2, 33)]
  var state = State {}, starts = List<Text>()
  for i, prefix in ["a", "b", "c"] {
    add_chain(edit state, prefix, lengths[i])
    starts += ["{prefix}0", "{prefix}{lengths[i] - 1}"]
  }

  parts = smaller_parts(state, starts, first_budget: 2)
  expect parts.map(part => Int(part.size)).sorted() == lengths.sorted()[..2]
}
