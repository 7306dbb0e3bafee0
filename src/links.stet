// Works out where a path leads, given a folder's symbolic links, without touching the disk.

// Linux gives up on a path after this many links.
const max_links = 40

// Whether a path in the folder with this name leads out of that folder's parent. Any absolute
// target does, except /dev/null. `targets` has the target of each link, by its path in the folder.
//
// The path is followed as Linux would. A name that isn't a link counts as a folder, since a program
// could make it one.
pub fn leads_out_of_parent(folder_name: Str, path: Str, targets: Map<Text, Text>) -> Bool {
  // The names from the parent down to where the path has got to.
  var place: List<Str> = [folder_name]
  var ahead = path.split('/').list().reversed(), links_followed = 0
  while links_followed <= max_links and ahead.pop() is some(name) {
    match name {
      "" | "." => {}
      ".." => if place.pop() is none { return true }
      else => place.push(name)
    }

    if place.first() != folder_name { continue }
    target = targets.get(place[1..].join("/")) else continue
    if target.starts_with("/") { return target != "/dev/null" }
    _ = place.pop()
    ahead.append(target.split('/').list().reversed())
    links_followed += 1
  }

  false
}
