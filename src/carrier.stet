// The carrier's server.
import json { Json }
import web
import ./rates { Question, Quote, Terms }
import ./units { Amount, Country, Grams, Name }

pub type Carrier { api: web.Client }
  claim @api.retry is none

pub fn configured() -> Carrier {
  api = web.from_env(url: "CARRIER_URL", bearer: "CARRIER_TOKEN")
  Carrier { api: web.Client { ..api, timeout: 30s, retry: none } }
}

// This isn't a price question, so it's free to try again.
pub fn Carrier.terms(self) -> Terms {
  retry = web.Retry { statuses: [429, 500, 502, 503, 504] }
  web.Client { ..@api, retry }.get_json<Terms>("/rates")
}

data QuoteRequest is Json { country: Country, billable_grams: Grams }
data Priced is Json { edition: Name, zone: Name?, price: Amount }
data Refused is Json { edition: Name, reason: Refusal }
type Refusal = not_served

// Another try might get past `failed`, but not past the others.
pub type NoQuote = over_quota | denied | failed(LogLine)

// Each try uses up a question, so the client mustn't send one again by itself. That's why this has
// no `retry`, and doesn't say that it only reads.
pub fn Carrier.quote(self, question: Question) -> Quote fails NoQuote {
  claim web.Client.send.calls.size <= 1
  claim before web.Client.send(api, _, request) { api.retry is none and request.max_redirects == 0 }
  claim never uses network except [web.Client.send]

  // The answer is filed under the question that was asked.
  claim if succeeds {
    result.country == question.country and result.grams == question.grams
  }

  Question { country, grams } = question
  body = json.encode(QuoteRequest { country, billable_grams: grams })
  sent = @api.send("/quotes", web.Request { method: "POST", body: :json(body) })
  :response(response) = sent else fail NoQuote.failed("{sent.describe()}")
  match response.status {
    200 => {
      Priced { edition, zone, price } = read<Priced>(response)
      Quote { edition, country, grams, zone, price }
    }
    422 => Quote {
      edition: read<Refused>(response).edition,
      country,
      grams,
      zone: none,
      price: none,
    }
    429 => fail NoQuote.over_quota
    401 | 403 => fail NoQuote.denied
    else => fail NoQuote.failed("it responded with {response.status}")
  }
}

fn read<T: Json + Owned>(response: web.Response) -> T fails NoQuote {
  json.decode<T>(response.body) catch e { fail NoQuote.failed("its answer can't be read: {e}") }
}
