// Why the routes that a Resolver gives only cross links that work, or that the plan will mend.
part of resolve

// Whether `more` has every landing that `fewer` has.
spec fn is_within(entries: [Entry], fewer: Landings, more: Landings) -> Bool {
  every link: Id {
    if is_link(entries, link) and landings_of(fewer, link).size > 0 {
      landings_of(more, link) == landings_of(fewer, link)
    }
  }
}

pub spec fn lands_as(landing: Landing, route: Route) -> Bool {
  landing.end == route.end and landing.links_followed == route.links_followed + 1
}

// Whether `route` leads a broken asset link to the one thing that it could mean.
spec fn is_repair(entries: [Entry], mended: Landings, link: Id, route: Route) -> Bool {
  from = parent_of(entries, link)
  path = target_of(entries, link)
  is_link(entries, link)
    and entries[Int(link)].is_asset
    and look_up(entries, from, path) is none
    and (every file: Id { could_mean(entries, from, path, file) == (file == route.end) })
    and can_retrace(entries, mended, from, path, place_of(route))
    and landings_of(mended, link) is [landing]
    and lands_as(landing, route)
}

proof fn more_links_keep_a_route(
  entries: [Entry],
  fewer: Landings,
  more: Landings,
  start: Id,
  parts: [[u8]],
  named: [Id],
) {
  require is_within(entries, fewer, more)
  claim if retrace(entries, fewer, start, parts, named) is some(place) {
    retrace(entries, more, start, parts, named) == place
  }
}

proof fn working_path_can_be_retraced(
  entries: [Entry],
  strict: Landings,
  mended: Landings,
  start: Id,
  parts: [[u8]],
) {
  require is_tree(entries),
    is_table(entries, strict, :exact, 40),
    is_within(entries, strict, mended)
  decreases parts.size
  claim if arrive(entries, start, parts, 40) is some(place) {
    retrace(entries, mended, start, parts, place.named) == place
  }

  if parts.size > 0 {
    working_path_can_be_retraced(entries, strict, mended, start, parts[..parts.size - 1])
  }
}

// A path's links can't nest deeper than their number, so the model's `depth` is no second limit.
pub proof fn deeper_is_the_same(
  entries: [Entry],
  start: Id,
  parts: [[u8]],
  depth: Int,
  other: Int,
) {
  decreases (max(depth, 0), parts.size)
  claim if arrive(entries, start, parts, depth) is some(place)
      and other >= min(depth, place.links) {
    arrive(entries, start, parts, other) == place
  }

  if parts.size > 0 {
    deeper_is_the_same(entries, start, parts[..parts.size - 1], depth, other)
    if depth > 0
        and arrive(entries, start, parts[..parts.size - 1], depth) is some(here)
        and model.child(entries, here.at, parts[parts.size - 1]) is some(link) {
      path = target_of(entries, link)
      deeper_is_the_same(
        entries,
        start_of(parent_of(entries, link), path),
        path.parts('/'),
        depth - 1,
        other - 1,
      )
    }
  }
}

// Routes may cross every link that works, and no others but some of the assets' that aren't
// dangling.
pub proof fn which_links_are_crossed(resolver: Resolver, entries: [Entry], link: Id) {
  require is_tree(entries), resolver.is_for(entries), is_link(entries, link)

  spec from = parent_of(entries, link)
  spec path = target_of(entries, link)
  claim if through(entries, link, 40) is some(place) {
    landings_of(resolver.mended, link) is [landing]
      and landing.end == place.at
      and landing.links_followed == place.links
  }

  claim every landing in landings_of(resolver.mended, link) {
    match look_up(entries, from, path) {
      some(place) => can_retrace(entries, resolver.mended, from, path, place)
        and landing.end == place.at
        and landing.links_followed == place.links + 1
      none => entries[Int(link)].is_asset
        and landing.links_followed >= 1
        and could_mean(entries, from, path, landing.end)
    }
  }

  working_path_can_be_retraced(
    entries,
    resolver.strict,
    resolver.mended,
    start_of(from, path),
    path.parts('/'),
  )
  deeper_is_the_same(entries, start_of(from, path), path.parts('/'), 39, 40)
}
