// Runs the server with and without one reader's secret, and compares what the others are sent.
import server/scenarios { anonymous }
import server/two_worlds
import ../main { with_server }
import ./requests { correct, edit_post, log_in, mark, paper, post, sign_up }

with scenarios

test "nobody else can tell that Ann has marked, opened, corrected or weighted anything" {
  set_time_limit(5m)
  secret = each("mark", "open", "correct", "weigh")
  two_worlds.run(with_server, worlds => {
    (ann, bo) = (sign_up("ann"), sign_up("bo"))
    id = post(bo, "Graphs", mentions: ["ann", "bo"])

    // Bo has rows of his own beside hers, and a mention that's carried over to the next day.
    expect mark(bo, id, "useful") == 204
    expect correct(bo, "author/ada", 1, 3).status() == 200
    worlds.also_get([
      "/filter/word/graphs", "/filter/word", "/pages/2027-03-01", "/pages/2027-03-02",
      "/pages/today?lab_weight=50", "/filter/check",
    ])
    _ = worlds.secretly(
      owner: ann,
      outsiders: [bo, log_in("head"), anonymous()],
      () => match secret {
        "mark" => ann.put("/posts/{id}/mark", `{"verdict":"unwanted"}`)
        "open" => ann.post("/posts/{id}/open", "")
        "weigh" => ann.put("/filter/lab_weight", `{"percent":25}`)
        else => correct(ann, "word/graphs", 2, 1)
      },
    )
  })
}

test "editing a post doesn't tell its poster that Ann has marked it" {
  set_time_limit(5m)
  two_worlds.run(with_server, worlds => {
    (ann, bo) = (sign_up("ann"), sign_up("bo"))
    id = post(bo, "Graphs")
    expect mark(bo, id, "useful") == 204
    worlds.also_get(["/filter/word", "/filter/check"])
    _ = worlds.secretly(
      owner: ann,
      outsiders: [bo],
      () => ann.put("/posts/{id}/mark", `{"verdict":"unwanted"}`),
    )

    expect edit_post(bo, id, paper("Yeast")).status() == 200
  })
}
