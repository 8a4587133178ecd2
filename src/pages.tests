fn scored(points: Int, mark: Verdict? = none) -> Entry {
  Entry { id: "{points}", score: Score { points, base_points: 0, decided_by: [] }, mark }
}

fn ids(entries: [Entry]) -> Text { entries.map(entry => entry.id).join(" ") }

// Writes a page as its likely, uncertain and other posts.
fn layout(entries: [Entry]) -> Text {
  page = arrange(entries)
  "{ids(page.likely)} | {ids(page.uncertain)} | {ids(page.rest)}"
}

fn layout_of(points: [Int]) -> Text { layout(points.map(each_points => scored(each_points))) }

expect layout_of([]) == " |  | "

// The three closest calls are uncertain, and the other close ones go by their sign.
expect layout_of([40, -30, 500, 20, -10, -50]) == "500 40 | -10 20 -30 | -50"
expect layout_of([0, 0, 0, 0]) == " | 0 0 0 | 0"

// On a quiet day, a post that the filter is sure of stays where it belongs.
expect layout_of([221, -221, 220, -220]) == "221 | 220 -220 | -221"

// On a busier one there's always something to learn from.
expect layout_of([-900, -800, -700, -600, -500]) == " | -500 | -600 -700 -800 -900"

// There's nothing more to learn from a post that's marked.
expect layout([scored(-5, :useful), scored(5, :unwanted)]) == "-5 |  | 5"

test "a pinned post is in no other section, and doesn't use up an uncertain place" {
  pinned = Entry { ..scored(each(-900, 0, 900), each(none, :useful, :unwanted)), pin: :mention }
  entries = [pinned, scored(1), scored(2), scored(3)]
  expect arrange(entries).pinned == [pinned] and layout(entries) == " | 1 2 3 | "
}
