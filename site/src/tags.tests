import ./pairs { Pair }

const two_pairs = Advice {
  singles: [],
  pair: Pair { first: 10, second: 20 },
  second_pair: Pair { first: 10, second: 30 },
}

test "each suggested session has a tag, which stands for its whole suggestion" {
  expect offered([30, 10], two_pairs) == [
    Tag { text: "1", session: 30, suggestion: [30] },
    Tag { text: "2", session: 10, suggestion: [10] },
    Tag { text: "A", session: 10, suggestion: [10, 20] },
    Tag { text: "B", session: 20, suggestion: [10, 20] },
    Tag { text: "C", session: 10, suggestion: [10, 30] },
    Tag { text: "D", session: 30, suggestion: [10, 30] },
  ]
}

test "a pair that isn't offered is lettered A and B" {
  expect letters([20, 30], two_pairs).map(tag => tag.text) == ["A", "B"]
}
