import ./samples { merge, restrict, split }

fn read(text: Str) -> Filing { json.decode_strict<Filing>(text) }

test "each kind of filing is read from JSON" {
  expect read(`{"id":"S","type":"split","parcel":"A","into":{"W":[[0,0]],"E":[[1,0],[2,0]]}}`)
    == split("S", "A", [("W", "0"), ("E", "12")])
  expect read(`{"id":"M","type":"merge","parcels":["A","B"],"into":"C"}`) == merge("M", "A B", "C")
  expect read(`{"id":"R","type":"restrict","parcel":"A","restriction":"terms of R"}`)
    == restrict("R", "A")
}

test "a filing of the wrong shape isn't read" {
  text = each(
    `{"id":"","type":"restrict","parcel":"A","restriction":"wetland"}`,
    `{"id":"R","type":"restrict","parcel":"A","restriction":" "}`,
    `{"id":"R","type":"restrict","parcel":"A","restriction":"wetland","squares":[[0,0]]}`,
    `{"id":"M","type":"merge","parcels":["A","B"],"into":"C D"}`,
    `{"id":"S","type":"split","parcel":"A","into":{"W":[[0,0]],".":[[1,0]]}}`,
    `{"id":"S","type":"split","parcel":"A","into":{"W":[[0,0]],"W":[[1,0]]}}`,
  )
  expect read(text) fails json.Error { .. }
}

test "a filing that could never take effect has a defect" {
  expect split("S", "A", [("W", "01")]).defect() == "a split needs at least two pieces"
  expect split("S", "A", [("W", "01"), ("E", "")]).defect() == "piece E has no squares"
  expect split("S", "A", [("A", "0"), ("E", "1")]).defect() == "it names parcel A twice"
  expect merge("M", "A", "C").defect() == "a merger needs at least two parcels"
  expect merge("M", "A A", "C").defect() == "it names parcel A twice"
  expect merge("M", "A B", "C").defect() is none
}
