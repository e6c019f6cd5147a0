// tender-watch FOLDER [--once]
// tender-watch --outline FILE
//
// Watches the tenders in FOLDER/config.json, and keeps a list in FOLDER/lists for each writer in
// FOLDER/answers.csv. Or else it prints a document's clauses, as the watcher would read them.
import cli
import client
import io
import settings
import system
import ./amendments
import ./config
import ./folder { Folder }
import ./lists
import ./watch
import ./watcher

// Nothing else saves a history, so the claim on a check covers every one that's saved.
claim never uses Folder.save_history except [watch.Watch.check]

// Watches procurement portals, and tells each writer which answers need another look.
data Options {
  folder: cli.File?,   // has config.json and answers.csv
  once: Bool,          // check each tender once and exit, with 1 if any isn't up to date
  outline: cli.File?,  // print this document's clauses, in place of watching a folder
}
  where (folder is none) != (outline is none), "give either FOLDER or --outline FILE",
    not once or outline is none, "--once can't be used with --outline"

Options is cli.Cli { folder as "FOLDER", outline as "--outline FILE" }

const program = "tender-watch"

fn Options.top(self) -> Path { @folder?.path() else panic("only an outline has no folder") }

fn load_portals() -> List<config.Portal> {
  config.portals_of(settings.load(() => {
    settings.read_json<config.File>("{cli.given<Options>().top()}/config.json")
  }))
}

fn print_outline(file: cli.File) {
  name = file.text().cut_last('/').1 else file.text()
  outline = lists.outline(amendments.clauses_of(name, io.read(file.path())))
  io.with_stdout(add => add(outline))
}

fn run(options: Options) -> u8 {
  if options.outline is some(file) {
    print_outline(file)
    return 0
  }

  portals = load_portals()
  files = Folder.open(options.top())
  _lock = files.lock() catch io.Error { reason: :busy, .. } {
    return refuse("another watcher is using this folder")
  }

  // Each tender's problems are logged by its watch, so the client needn't repeat them.
  with Http = client.new_pool(quiet: true) {
    mode: watcher.Mode = if options.once { :once } else { :until_stopped }
    if watcher.run(portals, files, mode) { 0 } else { 1 }
  }
}

fn refuse(reason: Str) -> u8 { io.report(2, system.unquoted_line("{program}: {reason}")) }

pub fn main() -> u8 {
  options = cli.read<Options>(program) catch e { return cli.report(e) }
  run(options) catch e { refuse("{e}") }
}
