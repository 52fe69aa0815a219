import server/scenarios { TestClient }
import ./running { as_seen }

// Returns its id. Its reading is A1–B1, A2–B2, A3–B3, A5–B6, A6–B8, A7–B9 and A9–B10.
pub fn opened_sample(sam: TestClient) -> Text {
  id = sam.send(Server.sample.load())
  sam.send(Server.running.open(as_seen(sam, id)))
  id
}
