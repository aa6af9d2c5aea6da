// Tells where a link leads without following it. If a call did follow one out of the folder, the
// runtime would refuse it, with advice that's meant for this program's author.
import file_details
import io
import system

// Linux takes more than this for a loop.
const max_links = 40

// Nothing outside the folder can be looked at, so names there are taken not to be links, unless
// they spell the folder as the user did.
pub fn leads_out(folder: Path, name: Str) -> Bool {
  inside = names_in(io.real_path(folder))
  var at = copy inside, ahead: List<Text> = [name], links = 0
  while ahead.pop() is some(next) {
    if next == ".." {
      _ = at.pop()
      continue
    }

    at.push(next)
    if folder.display().starts_with("/") and at == names_in(folder.display()) { at = copy inside }
    if not is_below(at, inside) { continue }
    target = target_of(folder, at[inside.size..]) else continue
    links += 1
    if links > max_links { return false }

    at.truncate(if target.starts_with("/") { 0 } else { at.size - 1 })
    ahead.append(names_in(target).reversed())
  }

  at != inside and not is_below(at, inside)
}

fn names_in(path: Str) -> List<Text> {
  path.split('/').filter(name => name != "" and name != ".").map(name => copy name)
}

fn is_below(names: [Text], folder: [Text]) -> Bool {
  names.size > folder.size and names[..folder.size] == folder
}

// Returns none if what's there isn't a link.
fn target_of(folder: Path, names: [Text]) -> Text? {
  path = folder.inside(names.join("/")) else panic("they're plain names")
  if io.stat_no_follow(path)?.kind is not some(:link) { return none }
  system.decode_file_name(file_details.link_target(path))
}
