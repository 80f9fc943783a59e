// Follows a link to its end, as Linux does. This only ever reads where links point.
import file_details
import io
import system { Disk }

pub type Destination =
  | top
  | inside(Text)  // a path below the top, which may be missing
  | outside
  | nowhere  // The links go round in a loop.

pub data Route {
  destination: Destination,
  hops: List<Text>,  // the links below the top that it goes through, its own included
}

// Linux gives up after this many.
const max_hops = 40

// `link` is a path below `top`. It may lead out and back in, as one with an absolute target does.
pub fn follow(top: Path, link: Str) -> Route {
  top_names = names_in(real_path(top))
  var place = copy top_names, ahead = names_in(link).reversed()
  var hops = List<Text>(), count = 0
  while ahead.pop() is some(name) {
    if name == ".." {
      _ = place.pop()
      continue
    }

    place.push(name)
    target = target_of(place) else continue
    if path_below(top_names, place) is some(hop) { hops.push(hop) }
    count += 1
    if count > max_hops { return Route { destination: :nowhere, hops } }
    place.truncate(if target.starts_with("/") { 0 } else { place.size - 1 })
    ahead.append(names_in(target).reversed())
  }

  if place == top_names { return Route { destination: :top, hops } }
  path = path_below(top_names, place) else return Route { destination: :outside, hops }
  Route { destination: :inside(path), hops }
}

fn real_path(top: Path) -> Text {
  match Disk.real_path(top) {
    :ok(path) => path
    :failed(reason) => fail io.error(top, reason)
  }
}

fn names_in(path: Str) -> List<Text> {
  path.split('/').filter(name => name is not "" | ".").map(name => "{name}")
}

fn path_below(top: [Text], place: [Text]) -> Text? {
  if place.first_items(top.size) == top { place[top.size..].join("/") } else { none }
}

// Returns none unless there's a link at this absolute path that a compiler could follow too.
fn target_of(place: [Text]) -> Text? {
  target = file_details.link_target(system.any_path("/{place.join("/")}")) catch e {
    if e.reason is :invalid | :missing | :not_folder | :denied { return none }
    fail e
  }

  system.decode_file_name(target)
}
