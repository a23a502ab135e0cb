// The collection that the page opens with. Everything in it is invented.
import json
import ./museum { Museum }

const saved: Str = embed "sample.json"

pub fn collection() -> Museum {
  json.try_decode<Museum>(saved) else panic("sample.json isn't a museum")
}
