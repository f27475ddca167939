// Follows a path through a tree, one name at a time, as Linux does or with case ignored.
import ./letter_case { key_of }
import ./model {
  Place, arrive, child, could_stand_for, is_folder, has_twin, may_fork, may_land, may_reach, moved,
  parent_of, start_of, target_of, through,
}
import ./tree { Entry, Id, Tree, has_key, is_link, is_tree, root }

part proofs/walk

// Linux gives up on a path after following this many links.
pub const max_links = 40

pub type Matching = exact | any_case

// Where a link leads, and how many links are followed to get there, counting itself.
pub data Landing { end: Id, links_followed: Size }

// A walk crosses a link by looking it up here, so it never recurses, even in a loop of links.
pub type Landings = Map<Id, List<Landing>>

// One way to follow a path.
pub data Route {
  end: Id,
  named: List<Id> = [],  // the entry that each of the path's names stands for
  misspelled: Int = 0,   // how many of those names are in another case than their entry's
  links_followed: Size = 0,
}

pub data Walk {
  routes: List<Route> = [],        // the best route to each entry that the path can reach
  forks: List<Id> = [],            // the twins that a name on the way could stand for
  outside: List<(Id, Text)> = [],  // each name that was looked for outside the asset folder
}

// The other parts of a path only move about, and have no case.
pub fn is_name(part: Str) -> Bool { part != "" and part != "." and part != ".." }

pub fn names_in(path: Str) -> List<Str> {
  claim result == path.parts('/').filter(model.is_name)

  path.split('/').filter(is_name)
}

pub spec fn landings_of(links: Landings, link: Id) -> [Landing] { links.get(link) else [] }

pub spec fn place_of(route: Route) -> Place {
  Place { at: route.end, named: route.named, links: route.links_followed }
}

pub spec fn reaches(routes: [Route], to: Id) -> Bool {
  any route in routes { route.end == to }
}

pub spec fn have_own_ends(routes: [Route]) -> Bool {
  every later in 0..routes.size {
    every earlier in 0..later { routes[earlier].end != routes[later].end }
  }
}

// Whether these routes end just where the model says that the parts lead.
pub spec fn are_routes(
  entries: [Entry],
  matching: Matching,
  start: Id,
  parts: [[u8]],
  depth: Int,
  routes: [Route],
) -> Bool {
  match matching {
    :exact => (every route in routes { arrive(entries, start, parts, depth) == place_of(route) })
      and (arrive(entries, start, parts, depth) is none or routes.size > 0)
    :any_case => (every route in routes { route.links_followed == 0 }) and every to: Id {
      reaches(routes, to) == may_reach(entries, start, parts, depth, to)
    }
  }
}

// The same for a link's landings.
pub spec fn are_landings(
  entries: [Entry],
  matching: Matching,
  link: Id,
  depth: Int,
  found: [Landing],
) -> Bool {
  match matching {
    :exact => (every landing in found {
      through(entries, link, depth)
        == Place { at: landing.end, named: [link], links: landing.links_followed }
    })
      and (through(entries, link, depth) is none or found.size > 0)
      and found.size <= 1
    :any_case => (every landing in found {
      landing.links_followed == 0 and may_land(entries, link, depth, landing.end)
    })
      and every to: Id {
        if may_land(entries, link, depth, to) {
          any landing in found { landing.end == to }
        }
      }
  }
}

// Whether the table is right about every link, as far as `depth` links deep.
pub spec fn is_table(entries: [Entry], links: Landings, matching: Matching, depth: Int) -> Bool {
  every link: Id {
    if is_link(entries, link) {
      are_landings(entries, matching, link, depth, landings_of(links, link))
    }
  }
}

pub spec fn has_single_landings(entries: [Entry], links: Landings) -> Bool {
  every link: Id {
    if is_link(entries, link) { landings_of(links, link).size <= 1 }
  }
}

// Where the parts lead if their names stand for the entries `named`, and links land as in the
// table.
pub spec fn retrace(
  entries: [Entry],
  links: Landings,
  start: Id,
  parts: [[u8]],
  named: [Id],
) -> Place? {
  decreases parts.size
  claim if result is some(place) { place.named == named and place.links <= 40 }

  if parts.size == 0 {
    return if named.size == 0 { Place { at: start, named, links: 0 } } else { none }
  }

  part = parts[parts.size - 1]
  if not model.is_name(part) {
    here = try retrace(entries, links, start, parts[..parts.size - 1], named)
    if not is_folder(entries, here.at) { return none }
    return Place { ..here, at: moved(entries, here.at, part) }
  }

  id = try named.last()
  here = try retrace(entries, links, start, parts[..parts.size - 1], named[..named.size - 1])
  if not is_folder(entries, here.at) or not could_stand_for(entries, here.at, part, id) {
    return none
  }

  if not is_link(entries, id) { return Place { at: id, named, links: here.links } }
  landing = try landings_of(links, id).first()
  if here.links + landing.links_followed > 40 { return none }
  Place { at: landing.end, named, links: here.links + landing.links_followed }
}

// Whether `path` would lead to `place` if its names and its links' were spelled right.
pub spec fn can_retrace(
  entries: [Entry],
  links: Landings,
  from: Id,
  path: [u8],
  place: Place,
) -> Bool {
  retrace(entries, links, start_of(from, path), path.parts('/'), place.named) == place
}

pub fn follow(tree: Tree, links: Landings, start: Id, path: Str, matching: Matching) -> Walk {
  spec first = start_of(start, path)
  spec parts = path.parts('/')
  claim every depth in 0..=40 {
    if is_table(tree.entries, links, matching, depth) {
      are_routes(tree.entries, matching, first, parts, depth, result.routes)
    }
  }

  claim have_own_ends(result.routes)
  claim if has_single_landings(tree.entries, links) {
    every route in result.routes {
      can_retrace(tree.entries, links, start, path, place_of(route))
    }
  }

  claim if matching is :any_case and is_table(tree.entries, links, matching, 40) {
    every id: Id {
      result.forks.has(id) == may_fork(tree.entries, first, parts, 40, id)
    }
  }

  var walk = Walk { routes: [Route { end: if path.starts_with("/") { root } else { start } }] }
  spec var done = 0
  for part in path.split('/') {
    invariant 0 <= done <= parts.size and _rest.remaining() == parts[done..]

    invariant if matching is :any_case and is_table(tree.entries, links, matching, 40) {
      every id: Id {
        walk.forks.has(id) == may_fork(tree.entries, first, parts[..done], 40, id)
      }
    }

    invariant every depth in 0..=40 {
      if is_table(tree.entries, links, matching, depth) {
        are_routes(tree.entries, matching, first, parts[..done], depth, walk.routes)
      }
    }

    spec before = walk.routes
    walk.step(tree, links, part, matching)
    spec done += 1
    prove part == parts[done - 1] and parts[..done][..done - 1] == parts[..done - 1]
    proof if has_single_landings(tree.entries, links) {
      step_can_be_retraced(tree.entries, links, matching, first, parts[..done], before, walk.routes)
    }

    prove every depth in 0..=40 {
      if is_table(tree.entries, links, matching, depth) {
        are_routes(tree.entries, matching, first, parts[..done], depth, walk.routes)
      }
    } by {
      if is_table(tree.entries, links, matching, depth) {
        if matching is :exact {
          step_is_as_linux(tree.entries, links, first, parts[..done], depth, before, walk.routes)
        } else {
          step_finds_every_meaning(
            tree.entries,
            links,
            first,
            parts[..done],
            depth,
            before,
            walk.routes,
          )
        }
      }
    }
  }

  prove parts[..done] == parts
  walk
}

// Takes every route one part further.
fn Walk.step(edit self, tree: Tree, links: Landings, part: Str, matching: Matching) {
  claim is_step(tree.entries, links, matching, old @routes, part, @routes)
  claim have_own_ends(@routes)
  claim every id: Id {
    @forks.has(id)
      == ((old @forks).has(id) or forks_at(tree.entries, matching, old @routes, part, id))
  }

  spec before = @routes
  for at, route in replace(edit @routes, []) {
    invariant is_step(tree.entries, links, matching, before[..at], part, @routes)
      and have_own_ends(@routes)
    invariant every id: Id {
      @forks.has(id)
        == ((old @forks).has(id) or forks_at(tree.entries, matching, before[..at], part, id))
    }

    // Even a slash at the end needs a folder before it.
    if tree.entries[route.end].kind is not :folder { continue }
    if is_name(part) {
      @enter(tree, links, route, part, matching)
    } else if part == ".." {
      @keep_best(Route { ..route, end: tree.entries[route.end].parent })
    } else {
      @keep_best(route)
    }
  }
}

// Extends a route by each entry of its folder that `name` can stand for.
fn Walk.enter(edit self, tree: Tree, links: Landings, route: Route, name: Str, matching: Matching) {
  proved require is_folder(tree.entries, route.end) and model.is_name(name)
  claim grows(old @routes, @routes) and covers(tree.entries, links, matching, route, name, @routes)
  claim every next in @routes {
    (old @routes).has(next) or extends(tree.entries, links, matching, route, name, next)
  }

  claim every id: Id {
    @forks.has(id)
      == ((old @forks).has(id)
        or (matches(tree.entries, matching, id, route.end, name) and has_twin(tree.entries, id)))
  }

  if not tree.holds_assets(route.end) { @outside.push((route.end, name)) }
  candidates = tree.find_any_case(route.end, name)
  prove every id in candidates { has_twin(tree.entries, id) == (candidates.size > 1) } by {
    prove if candidates.size > 1 {
      model.are_twins(tree.entries, id, candidates[0])
        or model.are_twins(tree.entries, id, candidates[1])
    }
  }

  for at, id in candidates {
    invariant every fork: Id {
      @forks.has(fork)
        == ((old @forks).has(fork)
          or (candidates[..at].has(fork)
            and matches(tree.entries, matching, fork, route.end, name)
            and has_twin(tree.entries, fork)))
    }

    invariant grows(old @routes, @routes)
    invariant every next in @routes {
      (old @routes).has(next) or extends(tree.entries, links, matching, route, name, next)
    }

    invariant every seen in candidates[..at] {
      if matches(tree.entries, matching, seen, route.end, name) {
        covers_entry(tree.entries, links, route, seen, @routes)
      }
    }

    is_exact = tree.entries[id].name == name
    if not is_exact and matching is :exact { continue }
    if candidates.size > 1 { @forks.push(id) }
    next = Route {
      end: id,
      named: route.named + [id],
      misspelled: route.misspelled + if is_exact { 0 } else { 1 },
      links_followed: route.links_followed,
    }

    if tree.entries[id].kind is :link(_) {
      @cross(next, links.get(id) else [])
    } else {
      @keep_best(next)
    }
  }
}

fn Walk.cross(edit self, route: Route, landings: [Landing]) {
  claim grows(old @routes, @routes)
  claim every landing in landings {
    if route.links_followed + landing.links_followed <= 40 { reaches(@routes, landing.end) }
  }

  claim every next in @routes {
    (old @routes).has(next)
      or (next.named == route.named and next.links_followed <= 40 and any landing in landings {
        landing.end == next.end
          and next.links_followed == route.links_followed + landing.links_followed
      })
  }

  for landing in landings {
    links_followed = route.links_followed + landing.links_followed
    if links_followed <= max_links {
      @keep_best(Route { ..route, end: landing.end, links_followed })
    }
  }
}

// Keeping one route to each entry stops their number from doubling at every pair of twins.
fn Walk.keep_best(edit self, take route: Route) {
  claim grows(old @routes, @routes) and reaches(@routes, route.end)
  claim every kept in @routes { kept == route or (old @routes).has(kept) }

  at = @routes.find_where(other => other.end == route.end) else return @routes.push(route)
  if route.distance() < @routes[at].distance() { @routes[at] = route }
}

fn Route.distance(self) -> (Int, Int) { (@misspelled, @links_followed) }

pub fn follow_link(tree: Tree, links: Landings, link: Id, matching: Matching) -> Walk {
  follow(tree, links, tree.entries[link].parent, tree.target(link), matching)
}

// Works out where every link leads. Each round sees through one more link than the one before.
pub fn landings(tree: Tree, matching: Matching) -> Landings {
  claim is_table(tree.entries, result, matching, 40)

  var known = Landings()
  for round in 0..max_links {
    invariant is_table(tree.entries, known, matching, round)

    next = one_deeper(tree, known, matching)
    if next == known {
      prove every link: Id, _ in tree.entries {
        landings_of(next, link) == landings_of(known, link)
      }

      proof table_is_final(tree.entries, known, matching, round)
      break
    }

    known = next
  }

  known
}

fn one_deeper(tree: Tree, known: Landings, matching: Matching) -> Landings {
  claim every depth in 0..40 {
    if is_table(tree.entries, known, matching, depth) {
      is_table(tree.entries, result, matching, depth + 1)
    }
  }

  var next = Landings()
  for at, link in tree.links {
    invariant every depth in 0..40 {
      if is_table(tree.entries, known, matching, depth) {
        every done in tree.links[..at] {
          are_landings(tree.entries, matching, done, depth + 1, landings_of(next, done))
        }
      }
    }

    next[link] = land(tree, known, link, matching)
  }

  next
}

fn land(tree: Tree, known: Landings, link: Id, matching: Matching) -> List<Landing> {
  claim every depth in 0..40 {
    if is_table(tree.entries, known, matching, depth) {
      are_landings(tree.entries, matching, link, depth + 1, result)
    }
  }

  routes = follow_link(tree, known, link, matching).routes
  found = routes.map(route => Landing {
    end: route.end,
    // With case ignored, links aren't counted. A link can name itself by its twin, so a count
    // would never settle, and the one route that's kept could run out where another wouldn't.
    links_followed: if matching is :exact { route.links_followed + 1 } else { 0 },
  })

  prove every depth in 0..40 {
    if is_table(tree.entries, known, matching, depth) {
      are_landings(tree.entries, matching, link, depth + 1, found)
    }
  } by {
    if is_table(tree.entries, known, matching, depth) {
      routes_give_landings(tree.entries, matching, link, depth, routes, found)
    }
  }

  found
}
