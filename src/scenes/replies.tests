// Reads the server's replies into values that a scene can compare.
import server/scenarios { Reply, TestClient }

// Returns one field of each item in a list.
pub fn listed(reply: Reply, list: Str, field: Str) -> List<Text> {
  List.filled_by(reply.int_at("{list}.size"), i => reply.text_at("{list}.{i}.{field}"))
}

// Returns the useful and unwanted counts just as they were written, as in "4.25 3.75".
pub fn counts_in(reply: Reply, at: Str = "counts") -> Text {
  "{reply.json_at("{at}.useful")} {reply.json_at("{at}.unwanted")}"
}

// Returns what decided a post's score, as in "word graph 69".
pub fn reasons(shown: Reply) -> List<Text> {
  List.filled_by(shown.int_at("score.decided_by.size"), i => {
    at = "score.decided_by.{i}"
    "{shown.text_at("{at}.kind")} {shown.text_at("{at}.text")} {shown.int_at("{at}.points")}"
  })
}

// Returns the section of a page that has the post, and its score there, as in "rest -94".
pub fn placing(page: Reply, id: Str) -> Text? {
  for section in ["pinned", "likely", "uncertain", "rest"] {
    for i in 0..page.int_at("{section}.size") {
      if page.text_at("{section}.{i}.id") == id {
        return "{section} {page.int_at("{section}.{i}.score.points")}"
      }
    }
  }

  none
}

// Returns how many useful posts a check has in likely and in rest, and then how many unwanted ones.
pub fn sorting(report: Reply) -> List<Int> {
  ["useful.likely", "useful.rest", "unwanted.likely", "unwanted.rest"].map(at => report.int_at(at))
}

// Returns the id and the score of each post that a check lists.
pub fn misplaced(report: Reply) -> List<(Text, Int)> {
  List.filled_by(report.int_at("misplaced.size"), i => {
    (report.text_at("misplaced.{i}.id"), report.int_at("misplaced.{i}.score.points"))
  })
}

// The rest fetch the reply that they read.

pub fn points(reader: TestClient, id: Str) -> Int {
  reader.get("/posts/{id}").int_at("score.points")
}

// Returns the titles that are pinned.
pub fn pinned(reader: TestClient, day: Str = "today") -> List<Text> {
  listed(reader.get("/pages/{day}"), "pinned", "title")
}

// Everything that a reader can see of their filter.
pub fn whole_filter(reader: TestClient) -> List<Text> {
  ["/filter", "/filter/word", "/filter/author", "/marks"].map(path => reader.get(path).body)
}

pub fn word_count(reader: TestClient) -> Int {
  var count = 0, from = ""
  loop {
    page = reader.get("/filter/word?limit=1000&from={from}")
    count += page.int_at("items.size")
    if not page.contains(`"next":`) { return count }
    from = page.text_at("next")
  }
}

pub fn member_names(member: TestClient) -> List<Text> {
  listed(member.get("/members"), "members", "name")
}
