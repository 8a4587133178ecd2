// Starts the built server on data from the last build that couldn't edit posts.
import exec
import io
import json { Json }
import settings
import web
import ./run { Entry, log_in, start }

// Ann has marked nine posts titled "yeast" useful, and seven titled "graph" unwanted. Bo has then
// posted P, titled "yaest".
const journal: [u8] = embed "data/before_edits.journal"
const p = "0664a1fbf89af1a281747b287a43c7fd"

data Reason is Json { text: Text, points: Int }
data Score is Json { points: Int, decided_by: List<Reason> }
data Shown is Json { score: Score }
data Marks is Json { marks: List<Entry> }

fn whole_filter(reader: web.Client) -> List<json.RawJson> {
  [reader.get_json<json.RawJson>("/filter"), reader.get_json<json.RawJson>("/filter/word")]
}

fn main() {
  url = settings.url("URL") else panic("URL isn't set")
  io.make_folders("data")
  io.save("data/state.1", journal)
  server = start()
  (ann, bo) = (log_in(url, "ann"), log_in(url, "bo"))
  if ann.get_json<Shown>("/posts/{p}").score != Score { points: 22, decided_by: [] } {
    panic("the old marks don't count")
  }

  for marked in ann.get_json<Marks>("/marks").marks {
    _ = ann.request("/posts/{marked.id}/mark", web.Request { method: "DELETE" })
  }

  if whole_filter(ann) != whole_filter(bo) { panic("undoing the old marks left some counts") }
  _ = exec.stop(server, :kill, 0s)
}
