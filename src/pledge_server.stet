// The server that has the campaign's catalog, pledges, extras and top-ups.
import error
import json { Json }
import web
import ./orders { Campaign, Catalog, Extra, Pledge }
import ./top_ups { NewTopUp, TopUp }
import ./units { Name }

pub type PledgeServer { api: web.Client }

pub fn configured() -> PledgeServer {
  api = web.from_env(url: "PLEDGES_URL", bearer: "PLEDGES_TOKEN")
  retry = web.Retry { statuses: [429, 500, 502, 503, 504] }
  PledgeServer { api: web.Client { ..api, timeout: 30s, retry } }
}

// `next` is null on the last page. The outer optional tells that from a `next` that's missing.
data Page<T> { items: List<T>, next: Text?? }

Page<T: Json> is Json

fn PledgeServer.every_page<T: Json + Owned>(self, list: Literal) -> List<T> {
  @pages_from(@api.get_json<Page<T>>("/{list}"), list)
}

fn PledgeServer.pages_from<T: Json + Owned>(self, take first: Page<T>, list: Literal) -> List<T> {
  var page = first
  var records = List<T>(), cursors = Set<Text>()
  loop {
    Page { items, next } = take page
    records.append(items)
    link = next else fail error.new(502, "a page of {list} has no `next`")
    cursor = link else return records
    if cursors.has(cursor) { fail error.new(502, "the pages go around in a circle") }
    cursors.add(cursor)
    page = @api.get_json<Page<T>>("/{list}?cursor={cursor}")
  }
}

// Returns none if the server doesn't offer them.
fn PledgeServer.top_ups(self) -> List<TopUp>? {
  first = @api.get_json<Page<TopUp>>("/top-ups") catch e {
    if e.code == "404" { return none }
    fail e
  }

  @pages_from(first, "top-ups")
}

pub fn PledgeServer.campaign(self) -> Campaign {
  // Each list is read before the ones that it refers to. So if a backer orders meanwhile, that
  // can't leave an extra without its pledge, or a pledge without its reward.
  listed = @top_ups()
  extras = @every_page<Extra>("extras")
  pledges = @every_page<Pledge>("pledges")
  Campaign {
    catalog: @api.get_json<Catalog>("/catalog"),
    pledges,
    extras,
    top_ups: listed else [],
    offers_top_ups: listed is not none,
  }
}

// After a conflict, nothing has changed.
pub type Answer = done | conflict

// `unavailable` is about the server, and `failed` may be about just this request. After either, the
// request may have been carried out, or may be yet.
pub type NotDone = denied | unavailable(LogLine) | failed(LogLine)

// It's a conflict if the id is taken.
pub fn PledgeServer.open(self, top_up: NewTopUp) -> Answer fails NotDone {
  @post("/top-ups", :json(json.encode(top_up)), success: 201)
}

// It's a conflict if the top-up has been paid.
pub fn PledgeServer.cancel(self, id: Name) -> Answer fails NotDone {
  @post("/top-ups/{id}/cancel", :empty, success: 200)
}

// It isn't retried, since a second try would take the first one's work for a conflict.
fn PledgeServer.post(self, path: Url, body: web.Body, success: Int) -> Answer fails NotDone {
  request = web.Request { method: "POST", body, status_only: true }
  sent = web.Client { ..@api, retry: none }.send(path, request)
  :response(response) = sent else fail failure(sent, "{sent.describe()}")
  if response.status == success { return :done }
  match response.status {
    409 => :conflict
    401 | 403 => fail NotDone.denied
    else => fail failure(sent, "the server responded with {response.status}")
  }
}

fn failure(sent: web.SendResult, reason: LogLine) -> NotDone {
  // A request that can't be made has no answer, but that says nothing about the server.
  if sent is :invalid(_) { return :failed(reason) }
  if sent.status() is none | some(429 | 502 | 503 | 504) {
    :unavailable(reason)
  } else {
    :failed(reason)
  }
}
