fn checked(id: Str, verdict: Verdict, points: Int) -> Checked { Checked { id, verdict, points } }

test "a score of 0 is with the rest" {
  posts = [checked("a", :useful, 0), checked("b", :unwanted, 0), checked("c", :useful, 1)]
  expect sorted(posts, :useful) == Sorted { likely: 1, rest: 1 }
  expect sorted(posts, :unwanted) == Sorted { likely: 0, rest: 1 }
  expect worst(posts) == [posts[0]]
}

test "the twenty farthest from 0 are chosen, and ties keep their order whatever their sign" {
  near = List.filled_by(30, i => checked("near{i}", Verdict.all[i % 2], [-5, 5][i % 2]))
  far = [checked("a", :unwanted, 6), checked("b", :useful, -7), checked("c", :useful, 900)]
  expect worst(near + far) == [far[1], far[0]] + near[..18]
}
