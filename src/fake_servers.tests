// The other servers as they behave on a good day. The tests add the failures.
import json { Json }
import server/scenarios { FakeResponse, PeerRequest, Peers }
import ./orders { Catalog, Extra, Pledge }
import ./samples

pub shared type Servers {
  pub catalog: Catalog = samples.catalog(),
  pub pledges: List<Pledge> = [
    Pledge { id: "ann", reward: "Base", country: "DE", shipping_paid: 10.00 },
    Pledge { id: "bob", reward: "Retail", country: "FR", shipping_paid: 20.00 },
    Pledge { id: "cy", reward: "Base", country: "US", shipping_paid: 40.00 },
    Pledge { id: "di", reward: "PDF", country: none, shipping_paid: 0 },
    Pledge { id: "ed", reward: "PDF", country: "DE", shipping_paid: 0 },
  ],
  pub extras: List<Extra> = [
    Extra { id: "1", pledge: "ann", sku: "game", quantity: 1, shipping_paid: 2.00 },
    Extra { id: "2", pledge: "ed", sku: "dice", quantity: 3, shipping_paid: 5.00 },
  ],
}

pub Servers is Peers {
  fn respond(edit self, request: PeerRequest) -> FakeResponse {
    // Each server only ever sees its own token.
    expect request.header("authorization") == "Bearer {request.peer}-token"

    match request.route {
      ["GET", "catalog"] => FakeResponse { body: json.encode(@catalog) }
      ["GET", "pledges"] => page(@pledges, request)
      ["GET", "extras"] => page(@extras, request)
      else => FakeResponse { status: 404 }
    }
  }
}

const page_size = 3

// The cursor has characters that have to be escaped in a URL.
fn page<T: Json>(records: [T], request: PeerRequest) -> FakeResponse {
  cursor = request.query.get("cursor") else "&=0"
  start = cursor.trim_prefix("&=").to_int() else panic("that's not a cursor of this server's")
  end = min(start + page_size, records.size)
  items = records[start..end].map(record => json.encode(record)).join(",")
  next = if end < records.size { "\"&={end}\"" } else { "null" }
  FakeResponse { body: "\{\"items\":[{items}],\"next\":{next}\}" }
}
