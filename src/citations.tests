const a = 0
const b = 1
const c = 2
const late = 3

fn free(documents: [(Node, List<Node>)]) -> List<Node> { free_to_go(Map.of_pairs(documents)) }

expect free([]).is_empty()

test "a document that isn't ready holds up all that lead to it, and no others" {
  expect free([(a, [b, c]), (b, [late]), (c, [])]) == [c]
}

test "a ring goes whole or not at all" {
  expect free([(a, [b]), (b, [c]), (c, [a])]) == [a, b, c]
  expect free([(a, [b]), (b, [c, late]), (c, [a])]).is_empty()
}

test "a document doesn't wait for itself" { expect free([(a, [a])]) == [a] }
