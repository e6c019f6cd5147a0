// Watches all of the portals at once, with a task for each.
import tasks
import ./config
import ./folder { Folder }
import ./portal { Session }
import ./publisher { Publisher }
import ./watch { Watch }

// One portal's session, and the tenders that are watched through it.
type Post { session: Session, watches: List<Watch>, is_current: Bool = true }

fn Post.resume(entry: config.Portal, files: Folder) -> Post {
  Post {
    session: Session(entry.site, entry.user, entry.password),
    watches: entry.tenders.map((name, id) => Watch.resume(files, name, id)),
  }
}

// Checks every tender and updates the lists. Returns whether everything is up to date.
pub fn check_once(portals: [config.Portal], files: Folder) -> Bool {
  var posts = portals.map(entry => Post.resume(entry, files))
  publishing = Publisher.start(files, portals.flat_map(entry => entry.tenders.keys()))
  tasks.each(edit posts, (_, post) => {
    for edit tender in post.watches {
      if tender.check(edit post.session, files) is :behind { post.is_current = false }
    }
  })

  publishing.publish(files) and posts.all(post => post.is_current)
}
