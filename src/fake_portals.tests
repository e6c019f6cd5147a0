// Procurement portals for the tests that run the real main. Each has a tender whose id is T-1, and
// a T-2 that's just its first document.
import json
import server/scenarios { FakeResponse, PeerRequest, Peers }
import ./amendments { Notice }
import ./samples

pub const password = "placeholder-password"
pub const sign_in_page = "<!doctype html>\n1 Enter your name\n2 Enter your password"

const session_lifetime = 15m

// `files` is what the portal serves, which may not be what `notice` lists.
pub data Site {
  notice: Notice,
  files: Map<Text, Text>,
  session: Text? = none,
  last_used: Moment = Moment.epoch(),
  sign_ins: Int = 0,
  polls: Int = 0,
  downloads: Int = 0,
  ends_session_after_poll: Bool = false,
}

pub shared type Portals { pub sites: Map<Text, Site> = Map() }

pub fn Portals.publish(edit self, peer: Str, take notice: Notice, files: [(Str, Str)]) {
  edit site = @sites.get_or_insert(peer, Site { notice, files: Map() })
  site.notice = notice
  site.files = Map.of(files, ((name, text)) => ("{name}", "{text}"))
}

// Publishes a complete amendment, whose only document is spec.txt.
pub fn Portals.amend(edit self, peer: Str, number: Int, text: Str) {
  @publish(peer, samples.notice(number, [("spec.txt", text)]), [("spec.txt", text)])
}

pub fn Portals.end_session_after_next_poll(edit self, peer: Str) {
  @sites[peer].ends_session_after_poll = true
}

pub Portals is Peers {
  fn respond(edit self, request: PeerRequest) -> FakeResponse {
    edit site = @sites.get(request.peer) else return FakeResponse { status: 404 }
    if request.route == ["POST", "login"] { return site.sign_in(request) }

    // Like many real portals, it turns a stranger away with a page whose status is 200.
    is_signed_in = site.session is some(cookie)
      and request.header("cookie") == cookie
      and request.at < site.last_used + session_lifetime
    if not is_signed_in { return FakeResponse { body: sign_in_page } }
    site.last_used = request.at

    match request.route {
      ["GET", "session"] => FakeResponse { status: 204 }
      ["GET", "tenders", "T-1"] => {
        site.polls += 1
        if replace(edit site.ends_session_after_poll, false) { site.session = none }
        FakeResponse { body: json.encode(site.notice) }
      }
      ["GET", "tenders", "T-2"] => {
        second = Notice { ..site.notice, id: "T-2", documents: [site.notice.documents[0]] }
        FakeResponse { body: json.encode(second) }
      }
      ["GET", "tenders", "T-1" | "T-2", "documents", name] if site.files.has(name) => {
        site.downloads += 1
        FakeResponse { body: site.files[name] }
      }
      else => FakeResponse { status: 404 }
    }
  }
}

fn Site.sign_in(edit self, request: PeerRequest) -> FakeResponse {
  if request.body != "user=builder&password={password}" {
    return FakeResponse { body: sign_in_page }
  }

  @sign_ins += 1
  cookie = "sid={request.peer}{@sign_ins}"
  @session = cookie
  @last_used = request.at
  FakeResponse { status: 303, headers: [("set-cookie", "{cookie}; HttpOnly")] }
}
