// The marks and labs that scenes in several files start from.
import server/scenarios { TestClient }
import ./requests { mark, post, sign_up }

// Teaches the reader's filter to be sure that graph cuts are useful, and yeast cells unwanted.
pub fn train(reader: TestClient) {
  for _ in 0..3 {
    expect mark(reader, post(reader, "Graph cuts"), "useful") == 204
    expect mark(reader, post(reader, "Yeast cells"), "unwanted") == 204
  }
}

// Gives a new reader 22 base points, with "yeast" worth 221 and "graph" -218.
pub fn prefer_yeast(reader: TestClient) {
  for _ in 0..9 { expect mark(reader, post(reader, "yeast"), "useful") == 204 }
  for _ in 0..7 {
    expect mark(reader, post(reader, "graph"), "unwanted") == 204
  }
}

// Ann prefers yeast, and Bo has started from her marks. He has then marked A and B, on graphs,
// useful, and C and D, on yeast, unwanted. P is on graphs, and nobody has marked it.
pub data Outvoted { ann: TestClient, bo: TestClient, a: Text, b: Text, c: Text, d: Text, p: Text }

pub fn Outvoted.new() -> Outvoted {
  ann = sign_up("ann")
  prefer_yeast(ann)
  bo = sign_up("bo")
  (a, b, c, d) = (post(ann, "graph"), post(ann, "graph"), post(ann, "yeast"), post(ann, "yeast"))
  for id in [a, b] { expect mark(bo, id, "useful") == 204 }
  for id in [c, d] { expect mark(bo, id, "unwanted") == 204 }
  Outvoted { ann, bo, a, b, c, d, p: post(ann, "graph") }
}
