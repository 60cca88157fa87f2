import ./helpers/example_calls { aroha }

test "a change to any part of a wording changes its hash, even if text only moves between parts" {
  was = Wording { ..aroha().wording, title: "ab", story: "cd", lesson: "ef" }
  wordings = [
    copy was,
    Wording { ..was, title: "aB" },
    Wording { ..was, story: "cD" },
    Wording { ..was, lesson: "eF" },
    Wording { ..was, title: "abc", story: "d" },
    Wording { ..was, story: "cde", lesson: "f" },
    Wording { ..was, purpose: Purpose { aim: :fills, target: :third } },
    Wording { ..was, purpose: Purpose { aim: :reaches, target: :top } },
  ]
  expect Set.of(wordings.map(hash_of)).size == wordings.size
}
