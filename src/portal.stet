// A session with one procurement portal, which signs in again whenever it has lapsed.
import json
import settings
import web
import ./amendments { Document, Listing, Notice }
import ./schedule

pub type Problem =
  | unreachable(Text)
  | status(u16)
  | busy
  | stalled
  | sign_in_page
  | sign_in_refused
  | bad_notice(Text)
  | not_as_listed(document: Text)

pub fn Problem.message(self) -> Text {
  match self {
    :unreachable(reason) => reason
    :status(code) => "the portal answered with status {code}"
    :busy => "the portal has asked for a pause"
    :stalled => "a download sent nothing for a minute"
    :sign_in_page => "the portal sent a sign-in page or refused access"
    :sign_in_refused => "the portal didn't accept the user and password"
    :bad_notice(reason) => "the notice can't be used: {reason}"
    :not_as_listed(document) => "{document} doesn't have the size and checksum in the notice"
  }
}

// Portals differ in how they answer somebody who isn't signed in. 429 only asks for a pause.
fn Problem.may_turn_away(self) -> Bool {
  self is :sign_in_page or (self is :status(code) and code < 500 and code != 429)
}

const time_limit = 30s
const slowest_bytes_per_second = 50_000
const longest_silence = 1m

// Room for an error page or a sign-in page, in place of a smaller document.
const page_bytes = 16 << 20

// `refusal` is there while the latest sign-in has been refused. `quiet_until` is the end of a pause
// that the portal has asked for.
pub type Session {
  api: web.Client,
  user: Text,
  password: settings.Secret,
  cookies: Map<Text, Text> = Map(),
  refusal: Refusal? = none,
  quiet_until: MonotonicTime? = none,
}

type Refusal { at: MonotonicTime, wait: Duration }

pub fn Session.new(take site: web.Site, user: Str, take password: settings.Secret) -> Session {
  Session { api: web.Client { site }, user, password }
}

pub fn Session.notice(edit self, id: Str) -> Notice {
  @fetch("/tenders/{id}", web.Request {}, body => {
    notice = json.decode<Notice>(body) catch e { fail Problem.bad_notice("{e}") }
    if notice.id != id { fail Problem.bad_notice("it's for the tender {notice.id}") }
    notice
  })
}

pub fn Session.download(edit self, id: Str, listing: Listing) -> Document {
  request = web.Request {
    timeout: time_limit + Duration.from_seconds(listing.size / slowest_bytes_per_second),
    max_body: max(listing.size, page_bytes),
    allow_close_delimited: true,  // The checksum shows whether it was cut short.
  }

  @fetch("/tenders/{id}/documents/{listing.name}", request, body => {
    amendments.verify(listing, body) else fail Problem.not_as_listed(listing.name)
  })
}

// Renews the session, or signs in if there's none.
pub fn Session.keep_open(edit self) {
  // A portal that has forgotten a session may trip over its cookie for ever after.
  if not @cookies.is_empty() and (@is_signed_in() catch Problem.status(500) { false }) { return }

  // A wrong password that was tried at every poll would soon get the account locked.
  if @refusal is some(refusal) and Clock.monotonic() < refusal.at + refusal.wait {
    fail Problem.sign_in_refused
  }

  @cookies.clear()
  form = web.form([("user", @user), ("password", @password.expose())])
  response = @send("/login", web.Request { method: "POST", body: :form(form) })
  if response.status >= 500 { fail Problem.status(response.status) }
  if not @is_signed_in() {
    wait = schedule.back_off(@refusal?.wait, schedule.longest_wait)
    @refusal = Refusal { at: Clock.monotonic(), wait }
    fail Problem.sign_in_refused
  }

  @refusal = none
}

fn Session.is_signed_in(edit self) -> Bool {
  body = @get("/session", web.Request {}) catch problem {
    if problem.may_turn_away() { return false }
    fail problem
  }

  not is_web_page(body)
}

// `accept` makes what was asked for out of a body, and fails if the body is anything else.
fn Session.fetch<T: Owned>(
  edit self,
  path: Url,
  request: web.Request,
  accept: fn([u8]) -> T fails Problem,
) -> T {
  if @cookies.is_empty() { @keep_open() }
  @fetch_once(path, request, accept) catch problem {
    if not problem.may_turn_away() { fail problem }
    @keep_open()
    @fetch_once(path, request, accept)
  }
}

fn Session.fetch_once<T: Owned>(
  edit self,
  path: Url,
  request: web.Request,
  accept: fn([u8]) -> T fails Problem,
) -> T {
  body = @get(path, request)
  accept(body) catch problem {
    fail if is_web_page(body) { Problem.sign_in_page } else { problem }
  }
}

fn is_web_page(body: [u8]) -> Bool {
  (body.strip_prefix("\u{feff}") else body).trim_start().starts_with("<")
}

fn Session.get(edit self, path: Url, request: web.Request) -> List<u8> {
  response = @send(path, request)
  match response.status {
    200 | 204 => response.body
    301..=303 | 307 | 308 | 401 | 403 => fail Problem.sign_in_page
    else => fail Problem.status(response.status)
  }
}

fn Session.send(edit self, path: Url, request: web.Request) -> web.Response {
  if @quiet_until is some(end) and Clock.monotonic() < end { fail Problem.busy }

  cookie = @cookies.map((name, value) => "{name}={value}").join("; ")
  headers: List<(Str, Str)> = if cookie.is_empty() { [] } else { [("cookie", cookie)] }
  sent = web.Request { ..request, headers, credential_headers: web.allow_credential_headers() }
  response = match exchange(@api, path, sent) {
    :response(response) => response
    :truncated(_, :stalled) => fail Problem.stalled
    other => fail Problem.unreachable(other.describe())
  }

  for header in response.headers.all("set-cookie") { @keep_cookie(header) }
  if response.status is 429 | 503 {
    pause = response.retry_after(Clock.now(), schedule.longest_wait)
    @quiet_until = pause.map(wait => Clock.monotonic() + wait)
    fail Problem.status(response.status)
  }

  response
}

// The request's `timeout` is for the whole call, which ends sooner if the portal falls silent.
fn exchange(api: web.Client, path: Url, request: web.Request) -> web.SendResult {
  whole = request.timeout else time_limit
  var call = api.open(
    path,
    web.Request { ..request, timeout: longest_silence },
    whole,
  ) catch other {
    return other
  }

  var body = List<u8>(), piece = List<u8>()
  while (call.next(edit piece) catch broken { return broken }) { body.extend(piece) }
  :response(web.Response { ..call.response, body })
}

// A cookie's attributes are ignored: it only goes back to this portal, which knows if it has
// expired.
fn Session.keep_cookie(edit self, header: Str) {
  (name, some(value)) = header.cut(';').0.cut('=') else return
  if web.is_valid_header_value(header) { @cookies[name.trim()] = value.trim() }
}
