// Starts the built server on data from earlier builds.
import arrays
import exec
import io
import json { Json }
import web
import ./harness {
  Draft, Entry, delete, edit_post, kill, log_in, mark, post, server_url, start, tally, undo,
}

// Ann has marked nine posts titled "yeast" useful, and seven titled "graph" unwanted. Bo has then
// posted P, titled "yaest".
const before_edits: [u8] = embed "data/before_edits.journal"
const p = "0664a1fbf89af1a281747b287a43c7fd"

// Ann, Bo and ann@lab.example have joined. Ann has marked Bo's post by "Ada Lovelace¹" useful.
const before_footnotes: [u8] = embed "data/before_footnotes.journal"
const footnoted = "0664a33d015fb8ca0d351da3cde132d1"

data Reason is Json { text: Text, points: Int }
data Score is Json { points: Int, decided_by: List<Reason> }

data Shown is Json {
  id: Text,
  title: Text,
  day: Text,
  posted_by: Text,
  is_opened: Bool,
  score: Score,
}

data Page is Json { likely: List<Shown>, uncertain: List<Shown>, rest: List<Shown> }
data Marks is Json { marks: List<Entry> }

fn whole_filter(reader: web.Client) -> List<json.RawJson> {
  [reader.get_json<json.RawJson>("/filter"), reader.get_json<json.RawJson>("/filter/word")]
}

fn retitle(poster: web.Client, id: Str, title: Str) {
  edit_post(poster, id, Draft { title, abstract: "On it.", authors: [] })
}

// Returns each place that P has on the reader's page.
fn places(reader: web.Client) -> List<(Text, Shown)> {
  page = reader.get_json<Page>("/pages/2027-01-09")
  [("likely", page.likely), ("uncertain", page.uncertain), ("rest", page.rest)].flat_map(
    ((section, entries)) => entries.filter(entry => entry.id == p).map(entry => (section, entry))
  )
}

fn try_editing(url: Url) {
  io.make_folders("data")
  io.save("data/state.1", before_edits)
  var server = start()
  (ann, bo) = (log_in(url, "ann"), log_in(url, "bo"))
  mistyped = Shown {
    id: p,
    title: "yaest",
    day: "2027-01-09",
    posted_by: "bo",
    is_opened: false,
    score: Score { points: 22, decided_by: [] },
  }

  if places(ann) != [("uncertain", mistyped)] { panic("the old data isn't as it was") }

  retitle(bo, p, "yeast")
  score = Score { points: 243, decided_by: [Reason { text: "yeast", points: 221 }] }
  mended = Shown { ..mistyped, title: "yeast", score }
  if places(ann) != [("likely", mended)] { panic("an old post wasn't edited") }

  // The old marks go on counting the words that their posts had.
  marks = ann.get_json<Marks>("/marks").marks
  for marked in marks { retitle(ann, marked.id, "quark") }
  kill(server)
  server = start()
  if places(ann) != [("likely", mended)] { panic("an edit was lost, or moved some counts") }

  for marked in marks { undo(ann, marked.id) }
  if whole_filter(ann) != whole_filter(bo) { panic("undoing the old marks left some counts") }
  kill(server)
}

fn try_an_email_name(url: Url) {
  draft = Draft { title: "yeast", abstract: "On it.", authors: [], mentions: ["ann@lab.example"] }
  _ = post(log_in(url, "bo"), draft)
  delete(log_in(url, "head"), "/members/ann@lab.example")
}

// Returns the reader's useful marks for the author's old spelling, and for her new one.
fn lovelace_counts(reader: web.Client) -> [Int; 2] {
  arrays.map(
    ["ada lovelace1", "ada lovelace"],
    author => tally(reader, "author", author).marked.useful,
  )
}

fn try_a_footnoted_author(url: Url) {
  (ann, bo) = (log_in(url, "ann"), log_in(url, "bo"))
  if lovelace_counts(ann) != [1, 0] { panic("an old mark lost its spelling") }

  draft = Draft { title: "zzz", abstract: "On it.", authors: ["Ada Lovelace¹"] }
  edit_post(bo, footnoted, draft)
  if lovelace_counts(ann) != [1, 0] { panic("an edit moved some counts") }

  mark(ann, footnoted, true)
  if lovelace_counts(ann) != [0, 1] { panic("a new mark doesn't count the new spelling") }

  undo(ann, footnoted)
  if lovelace_counts(ann) != [0, 0] { panic("undoing the mark left some counts") }
}

fn main() {
  url = server_url()
  try_editing(url)

  io.make_folders("later")
  io.save("later/state.1", before_footnotes)
  server = start([exec.EnvVar { name: "DATA", value: "later" }])
  try_an_email_name(url)
  try_a_footnoted_author(url)
  kill(server)
}
