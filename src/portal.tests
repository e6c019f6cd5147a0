import tasks
import ./samples

const text = "1 Scope\n2 Pay in 30 days"
const page = "<!doctype html><form>Sign in</form>"

fn new_session() -> Session {
  Session(web.site("https://portal.example"), "ann", settings.Secret.of("placeholder"))
}

fn response(status: u16, name: Str, value: Str) -> web.SendResult {
  :response(web.Response { status, headers: web.Headers.of([(name, value)]) })
}

// The replies to a sign-in that succeeds.
fn signed_in(cookie: Str) -> List<web.SendResult> {
  [response(303, "set-cookie", "sid={cookie}; HttpOnly"), web.reply(204)]
}

test "a lapsed session is opened again, however the portal shows it" {
  lapsed = each(web.reply(200, page), web.reply(401), web.reply(403), web.reply(302))
  replies = signed_in("a") + [lapsed, lapsed] + signed_in("b") + [web.reply(200, text)]
  var http = web.FakeHttp { replies }, session = new_session()
  with Http = edit http {
    expect session.download("T-1", samples.listing("spec", text)).listing.name == "spec"
  }

  expect http.sent.map(call => "{call.header("cookie") else "-"}").join(" ")
    == "- sid=a sid=a sid=a - sid=b sid=b"
}

test "a sign-in page with a byte-order mark, or a status of 440, doesn't end the watch" {
  lapsed = each(web.reply(200, "\u{feff}{page}"), web.reply(440))
  replies = signed_in("a") + [lapsed, lapsed] + signed_in("b") + [web.reply(200, text)]
  var session = new_session()
  with Http = web.FakeHttp { replies } {
    expect session.download("T-1", samples.listing("spec", text)).listing.name == "spec"
  }
}

test "a page that comes in place of a document isn't a reason to sign in, if the session is open" {
  replies = signed_in("a") + [web.reply(200, page), web.reply(204), web.reply(200, page)]
  var session = new_session()
  with Http = web.FakeHttp { replies } {
    expect session.download("T-1", samples.listing("spec", text)) fails :sign_in_page
  }
}

test "part of a document, or another tender's notice, is refused" {
  notice = json.encode(samples.notice(0, [("spec", text)]))
  replies = signed_in("a") + [web.reply(200, text[..7]), web.reply(200, notice)]
  var session = new_session()
  with Http = web.FakeHttp { replies } {
    expect session.download("T-1", samples.listing("spec", text)) fails :not_as_listed("spec")
    expect session.notice("T-2") fails :bad_notice(_)
  }
}

test "a notice that's cut off anywhere is refused" {
  notice = json.encode(samples.notice(0, [("spec", text)]))
  var session = new_session()
  with Http = web.FakeHttp {
    replies: signed_in("a") + [web.reply(200, notice[..each(0..notice.size)])],
  } {
    expect session.notice("T-1") fails :bad_notice(_)
  }
}

test "a refused password is tried less and less often" {
  var http = web.FakeHttp { replies: List.filled(100, web.reply(200, page)) }
  var session = new_session()
  with Http = edit http {
    for _ in 0..60 {
      expect session.keep_open() fails :sign_in_refused
      _ = tasks.sleep(61s)
    }
  }

  expect http.sent.count(call => call.method == "POST") == 6
}

test "nothing is sent during a pause that the portal asks for" {
  replies = [response(429, "retry-after", "120")] + signed_in("a")
  var session = new_session()
  with Http = web.FakeHttp { replies } {
    expect session.keep_open() fails :status(429)
    _ = tasks.sleep(119s)
    expect session.keep_open() fails :busy
    _ = tasks.sleep(2s)
    session.keep_open()
  }
}

// ## However a portal turns a stranger away

// README.md only says how a portal answers while the session is open.
type Rebuff = page(has_mark: Bool, blank_lines: BlankLines) | status(RefusingStatus)
type BlankLines = Int where 0 <= it <= 2
type RefusingStatus = u16 where 300 <= it <= 499, it != 429

fn Rebuff.reply(self) -> web.SendResult {
  match self {
    :page(has_mark, blank_lines) =>
      web.reply(200, "{if has_mark { "\u{feff}" } else { "" }}{"\r\n".repeat(blank_lines)}{page}")
    :status(code) => web.reply(code)
  }
}

test "a check that's turned away signs in again" (of_check: Rebuff, of_session: Rebuff) {
  lapsed = [of_check.reply(), of_session.reply()]
  replies = signed_in("a") + lapsed + signed_in("b") + [web.reply(200, text)]
  var session = new_session()
  with Http = web.FakeHttp { replies } {
    expect session.download("T-1", samples.listing("spec", text)).listing.name == "spec"
  }
}

test "a renewal that's turned away, or that the portal trips over, signs in again" (
  rebuff: Rebuff?,
) {
  replies = signed_in("a") + [rebuff?.reply() else web.reply(500)] + signed_in("b")
  var http = web.FakeHttp { replies }, session = new_session()
  with Http = edit http {
    for _ in 0..2 { session.keep_open() }
  }

  expect http.sent.count(call => call.method == "POST") == 2
}

test "a password that's turned away is tried six times in an hour" (rebuff: Rebuff) {
  var http = web.FakeHttp { replies: List.filled(100, rebuff.reply()) }
  var session = new_session()
  with Http = edit http {
    for _ in 0..60 {
      expect session.keep_open() fails :sign_in_refused
      _ = tasks.sleep(61s)
    }
  }

  expect http.sent.count(call => call.method == "POST") == 6
}
