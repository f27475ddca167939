// Follows a path through a tree, one name at a time, as Linux does or with case ignored.
import ./tree { Id, Tree, root }

// Linux gives up on a path after following this many links.
pub const max_links = 40

pub type Matching = exact | any_case

// Where a link leads, and how many links are followed to get there, counting itself.
pub data Landing { end: Id, links_followed: Int }

// A walk crosses a link by looking it up here, so it never recurses, even in a loop of links.
pub type Landings = Map<Id, List<Landing>>

// One way to follow a path.
pub data Route {
  end: Id,
  named: List<Id> = [],  // the entry that each of the path's names stands for
  misspelled: Int = 0,   // how many of those names are in another case than their entry's
  links_followed: Int = 0,
}

pub data Walk {
  routes: List<Route> = [],        // the best route to each entry that the path can reach
  forks: List<Id> = [],            // the twins that a name on the way could stand for
  unknown: List<(Id, Text)> = [],  // names outside the asset folder that the tree has no entry for
}

// The other parts of a path only move about, and have no case.
pub fn is_name(part: Str) -> Bool { part != "" and part != "." and part != ".." }

pub fn names_in(path: Str) -> List<Str> { path.split('/').filter(is_name) }

pub fn follow(tree: Tree, links: Landings, start: Id, path: Str, matching: Matching) -> Walk {
  var walk = Walk { routes: [Route { end: if path.starts_with("/") { root } else { start } }] }
  for part in path.split('/') {
    for route in replace(edit walk.routes, []) {
      // Even a slash at the end needs a folder before it.
      if tree.entries[route.end].kind is not :folder { continue }
      if is_name(part) {
        walk.enter(tree, links, route, part, matching)
      } else if part == ".." {
        walk.keep_best(Route { ..route, end: tree.entries[route.end].parent })
      } else {
        walk.keep_best(route)
      }
    }
  }

  walk
}

// Extends a route by each entry of its folder that `name` can stand for.
fn Walk.enter(edit self, tree: Tree, links: Landings, route: Route, name: Str, matching: Matching) {
  if not tree.holds_assets(route.end) and tree.find(route.end, name) is none {
    return @unknown.push((route.end, name))
  }

  candidates = tree.find_any_case(route.end, name)
  for id in candidates {
    is_exact = tree.entries[id].name == name
    if not is_exact and (matching is :exact or not tree.entries[id].is_asset) { continue }
    if candidates.size > 1 { @forks.push(id) }
    next = Route {
      end: id,
      named: route.named + [id],
      misspelled: route.misspelled + if is_exact { 0 } else { 1 },
      links_followed: route.links_followed,
    }

    if tree.entries[id].kind is :link(_) {
      @cross(next, links.get(id) else [])
    } else {
      @keep_best(next)
    }
  }
}

fn Walk.cross(edit self, route: Route, landings: [Landing]) {
  for landing in landings {
    links_followed = route.links_followed + landing.links_followed
    if links_followed <= max_links {
      @keep_best(Route { ..route, end: landing.end, links_followed })
    }
  }
}

// Keeping one route to each entry stops their number from doubling at every pair of twins.
fn Walk.keep_best(edit self, take route: Route) {
  at = @routes.find_where(other => other.end == route.end) else return @routes.push(route)
  if route.distance() < @routes[at].distance() { @routes[at] = route }
}

fn Route.distance(self) -> (Int, Int) { (@misspelled, @links_followed) }

pub fn follow_link(tree: Tree, links: Landings, link: Id, matching: Matching) -> Walk {
  follow(tree, links, tree.entries[link].parent, tree.target(link), matching)
}

// Works out where every link leads. Each round sees through one more link than the one before.
pub fn landings(tree: Tree, matching: Matching) -> Landings {
  var known = Landings()
  for _ in 0..max_links {
    var next = Landings()
    for link in tree.links {
      next[link] = follow_link(tree, known, link, matching).routes.map(route => Landing {
        end: route.end,
        // With case ignored, links aren't counted. A link can name itself by its twin, so a count
        // would never settle, and the one route that's kept could run out where another wouldn't.
        links_followed: if matching is :exact { route.links_followed + 1 } else { 0 },
      })
    }

    if next == known { break }
    known = next
  }

  known
}
