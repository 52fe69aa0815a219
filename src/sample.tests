import server/scenarios { TestClient }
import ../share/ties { tie }
import ./account { joined }
import ./answers { make_ties }
import ./running { as_seen, close_it, senior }

// Returns its id. Its reading is A1–B1, A2–B2, A3–B3, A5–B6, A6–B8, A7–B9 and A9–B10.
pub fn opened_sample(sam: TestClient) -> Text {
  id = sam.send(Server.sample.load())
  sam.send(Server.running.open(as_seen(sam, id)))
  id
}

// Ann and Bo have each tied just A7–B7. It returns Ann and the sample's id.
pub fn closed_sample() -> (TestClient, Text) {
  (sam, ann) = (senior("sam"), joined("ann"))
  id = opened_sample(sam)
  for junior in [copy ann, joined("bo")] { make_ties(junior, id, [tie(7, 7)]) }
  close_it(sam, id)
  (ann, id)
}
