// Why a walk finds what the model says: what one step does to the routes, and then a lemma for each
// thing that a step preserves.
part of walk

spec fn matches(entries: [Entry], matching: Matching, id: Id, folder: Id, name: [u8]) -> Bool {
  could_stand_for(entries, folder, name, id)
    and (matching is :any_case or entries[Int(id)].name == name)
}

// Whether `route` can get to the entry `to` by way of `id`, which is that entry or a link to it.
spec fn lands(entries: [Entry], links: Landings, route: Route, id: Id, to: Id, total: Int) -> Bool {
  if not is_link(entries, id) { return to == id and total == route.links_followed }
  total <= 40 and any landing in landings_of(links, id) {
    landing.end == to and total == route.links_followed + landing.links_followed
  }
}

// Whether `next` is `route` and one more part.
spec fn extends(
  entries: [Entry],
  links: Landings,
  matching: Matching,
  route: Route,
  part: [u8],
  next: Route,
) -> Bool {
  if not is_folder(entries, route.end) { return false }
  if not model.is_name(part) {
    return next.end == moved(entries, route.end, part)
      and next.named == route.named
      and next.links_followed == route.links_followed
  }

  id = next.named.last() else return false
  next.named == route.named + [id]
    and matches(entries, matching, id, route.end, part)
    and lands(entries, links, route, id, next.end, next.links_followed)
}

// Whether `routes` reach all that `route` can by way of `id`.
spec fn covers_entry(
  entries: [Entry],
  links: Landings,
  route: Route,
  id: Id,
  routes: [Route],
) -> Bool {
  if not is_link(entries, id) { return reaches(routes, id) }
  every landing in landings_of(links, id) {
    if route.links_followed + landing.links_followed <= 40 { reaches(routes, landing.end) }
  }
}

// Whether `routes` reach all that `route` can with one more part.
spec fn covers(
  entries: [Entry],
  links: Landings,
  matching: Matching,
  route: Route,
  part: [u8],
  routes: [Route],
) -> Bool {
  if not is_folder(entries, route.end) { return true }
  if not model.is_name(part) { return reaches(routes, moved(entries, route.end, part)) }
  every id: Id {
    if matches(entries, matching, id, route.end, part) {
      covers_entry(entries, links, route, id, routes)
    }
  }
}

// No end is lost, and none is added twice.
spec fn grows(before: [Route], after: [Route]) -> Bool {
  before.size <= after.size
    and (every at in 0..before.size { after[at].end == before[at].end })
    and (not have_own_ends(before) or have_own_ends(after))
}

// Whether `after` is all that the routes in `before` lead to with one more part.
spec fn is_step(
  entries: [Entry],
  links: Landings,
  matching: Matching,
  before: [Route],
  part: [u8],
  after: [Route],
) -> Bool {
  (every next in after {
    any route in before { extends(entries, links, matching, route, part, next) }
  }) and every route in before { covers(entries, links, matching, route, part, after) }
}

// Whether one of these routes can go on to `id`, which has a twin.
spec fn forks_at(
  entries: [Entry],
  matching: Matching,
  routes: [Route],
  part: [u8],
  id: Id,
) -> Bool {
  folder = parent_of(entries, id)
  reaches(routes, folder)
    and is_folder(entries, folder)
    and model.is_name(part)
    and matches(entries, matching, id, folder, part)
    and has_twin(entries, id)
}

pub proof fn child_is_found(entries: [Entry], id: Id) {
  require is_tree(entries), Int(id) < entries.size
  claim child(entries, entries[Int(id)].parent, entries[Int(id)].name) == id
}

proof fn step_is_as_linux(
  entries: [Entry],
  links: Landings,
  start: Id,
  parts: [[u8]],
  depth: Int,
  before: [Route],
  after: [Route],
) {
  require is_tree(entries), parts.size > 0, is_table(entries, links, :exact, depth)
  require is_step(entries, links, :exact, before, parts[parts.size - 1], after)
  require are_routes(entries, :exact, start, parts[..parts.size - 1], depth, before)
  claim are_routes(entries, :exact, start, parts, depth, after)

  part = parts[parts.size - 1]
  prove every next in after { arrive(entries, start, parts, depth) == place_of(next) }

  if arrive(entries, start, parts, depth) is not none {
    if model.is_name(part) and child(entries, before[0].end, part) is some(id) {
      if is_link(entries, id) { prove reaches(after, landings_of(links, id)[0].end) }
    }
  }
}

proof fn step_finds_every_meaning(
  entries: [Entry],
  links: Landings,
  start: Id,
  parts: [[u8]],
  depth: Int,
  before: [Route],
  after: [Route],
) {
  require is_tree(entries), parts.size > 0, is_table(entries, links, :any_case, depth)
  require is_step(entries, links, :any_case, before, parts[parts.size - 1], after)
  require are_routes(entries, :any_case, start, parts[..parts.size - 1], depth, before)
  claim are_routes(entries, :any_case, start, parts, depth, after)
}

proof fn step_can_be_retraced(
  entries: [Entry],
  links: Landings,
  matching: Matching,
  start: Id,
  parts: [[u8]],
  before: [Route],
  after: [Route],
) {
  require parts.size > 0, has_single_landings(entries, links)
  require is_step(entries, links, matching, before, parts[parts.size - 1], after)
  require every route in before {
    retrace(entries, links, start, parts[..parts.size - 1], route.named) == place_of(route)
  }

  claim every route in after {
    retrace(entries, links, start, parts, route.named) == place_of(route)
  }
}

proof fn routes_give_landings(
  entries: [Entry],
  matching: Matching,
  link: Id,
  depth: Int,
  routes: [Route],
  found: [Landing],
) {
  spec path = target_of(entries, link)

  require depth >= 0, have_own_ends(routes), found.size == routes.size
  require are_routes(
    entries,
    matching,
    start_of(parent_of(entries, link), path),
    path.parts('/'),
    depth,
    routes,
  )
  require every at, route in routes {
    found[at].end == route.end
      and found[at].links_followed == if matching is :exact { route.links_followed + 1 } else { 0 }
  }

  claim are_landings(entries, matching, link, depth + 1, found)
}

// If another round changes nothing, no later one would.
proof fn table_is_final(entries: [Entry], links: Landings, matching: Matching, from: Int) {
  require 0 <= from <= 40, is_table(entries, links, matching, from)
  require every depth in 0..40 {
    if is_table(entries, links, matching, depth) { is_table(entries, links, matching, depth + 1) }
  }

  decreases 40 - from
  claim is_table(entries, links, matching, 40)

  if from < 40 { table_is_final(entries, links, matching, from + 1) }
}
