// The portals to sign in to, and the tenders to watch there.
import json { Json }
import settings
import system
import unicode
import url
import web
import ./answers

// `tenders` maps the team's name for each tender to the portal's id for it.
pub data Portal {
  name: Text,
  site: web.Site,
  user: Text,
  password: settings.Secret,
  tenders: Map<Text, Text>,
}

pub data File is Json { portals: List<Entry> }

pub data Entry {
  name: Text,
  url: system.Setting,
  user: Text,
  password: system.Setting,
  tenders: Map<Text, Text>,
}

// Checks the config.json that main has read.
pub fn portals_of(file: File) -> List<Portal> {
  var names = Set<Text>()
  for name in file.portals.flat_map(entry => entry.tenders.keys()) {
    if not answers.is_file_name(name) { fail invalid("{name} can't be a tender's name") }
    if not names.add(unicode.name_key(name)) { fail invalid("two tenders are named {name}") }
  }

  if names.is_empty() { fail invalid("it has no tenders to watch") }
  file.portals.map(portal_of)
}

fn portal_of(entry: Entry) -> Portal {
  address = settings.parse_url(entry.url) else fail invalid("the url of {entry.name} isn't a URL")
  if not keeps_password_private(entry.url) {
    fail invalid("the url of {entry.name} has to be https")
  }

  Portal {
    name: entry.name,
    site: web.site(address) catch e { fail invalid("the url of {entry.name} can't be used: {e}") },
    user: entry.user,
    password: settings.Secret.of(entry.password),
    tenders: entry.tenders,
  }
}

const this_machine: [Str] = ["127.0.0.1", "localhost", "[::1]", "::1"]

fn keeps_password_private(address: Str) -> Bool {
  parts = url.parse(address) else return false
  parts.normalized_scheme() == "https" or this_machine.has(parts.normalized_host() else "")
}

fn invalid(reason: LogLine) -> settings.Invalid { settings.invalid("config.json", reason) }
