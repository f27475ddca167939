// Follows a path through a tree, one name at a time, as Linux does or with case ignored.
import ./tree { Id, Tree, root }

pub type Matching = exact | any_case

// One way to follow a path.
pub data Route {
  end: Id,
  named: List<Id> = [],  // the entry that each of the path's names stands for
  misspelled: Int = 0,   // how many of those names are in another case than their entry's
}

pub data Walk {
  routes: List<Route> = [],  // the best route to each entry that the path can reach
  forks: List<Id> = [],      // the twins that a name on the way could stand for
}

// The other parts of a path only move about, and have no case.
pub fn is_name(part: Str) -> Bool { part != "" and part != "." and part != ".." }

pub fn names_in(path: Str) -> List<Str> { path.split('/').filter(is_name) }

pub fn follow(tree: Tree, start: Id, path: Str, matching: Matching) -> Walk {
  var walk = Walk { routes: [Route { end: if path.starts_with("/") { root } else { start } }] }
  for part in path.split('/') {
    for route in replace(edit walk.routes, []) {
      // Even a slash at the end needs a folder before it.
      if tree.entries[route.end].kind is not :folder { continue }
      if is_name(part) {
        walk.enter(tree, route, part, matching)
      } else if part == ".." {
        walk.keep_best(Route { ..route, end: tree.entries[route.end].parent })
      } else {
        walk.keep_best(route)
      }
    }
  }

  walk
}

// Extends a route by each entry of its folder that `name` can stand for.
fn Walk.enter(edit self, tree: Tree, route: Route, name: Str, matching: Matching) {
  candidates = tree.find_any_case(route.end, name)
  for id in candidates {
    is_exact = tree.entries[id].name == name
    if not is_exact and (matching is :exact or not tree.entries[id].is_asset) { continue }
    if candidates.size > 1 { @forks.push(id) }
    misspelled = route.misspelled + if is_exact { 0 } else { 1 }
    @keep_best(Route { end: id, named: route.named + [id], misspelled })
  }
}

// Keeping one route to each entry stops their number from doubling at every pair of twins.
fn Walk.keep_best(edit self, take route: Route) {
  at = @routes.find_where(other => other.end == route.end) else return @routes.push(route)
  if route.misspelled < @routes[at].misspelled { @routes[at] = route }
}
