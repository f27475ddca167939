// Decides what a reference means, from where it leads strictly and with case ignored.
import ./model {
  Place, arrive, could_fork, could_mean, look_up, parent_of, start_of, target_of, through,
}
import ./tree { Entry, Id, Tree, is_link, is_tree }
import ./walk {
  Landing, Landings, Route, Walk, can_retrace, follow, follow_link, is_table, landings_of, place_of,
  retrace,
}

part proofs/resolve

pub type Outcome =
  | works(Route)
  | mendable(Route)  // It doesn't work, but means one file, which the plan makes it reach.
  | ambiguous
  | blocked  // It means one file, but only through a link that the plan can't mend.
  | missing

pub data Resolution {
  outcome: Outcome,
  meanings: List<Id>,  // all that it reaches when case is ignored
  forks: List<Id>,
}

// Whether this is the truth about `path`, by the model.
pub spec fn Resolution.is_about(self, entries: [Entry], from: Id, path: [u8]) -> Bool {
  @is_verdict(entries, from, path, look_up(entries, from, path))
}

// The same for a reference that means `path`, and that Linux follows to `found` as it's written.
pub spec fn Resolution.is_verdict(
  self,
  entries: [Entry],
  from: Id,
  path: [u8],
  found: Place?,
) -> Bool {
  (every file: Id { @meanings.has(file) == could_mean(entries, from, path, file) })
    and @meanings.all_distinct(file => file)
    and (every id: Id { @forks.has(id) == could_fork(entries, from, path, id) })
    and match @outcome {
      :works(route) => found == place_of(route)
      :mendable(route) => found is none and @meanings == [route.end]
      :ambiguous => found is none and @meanings.size > 1
      :blocked => found is none and @meanings.size == 1
      :missing => found is none and @meanings.size == 0
    }
}

// Returns the route that the plan has to leave working, if there is one.
pub fn Resolution.route(self) -> read Route? {
  match @outcome {
    :works(route) | :mendable(route) => route
    :ambiguous | :blocked | :missing => none
  }
}

pub fn Resolution.needs_person(self) -> Bool {
  claim if @meanings.size > 1 { result }

  @route() is none or @meanings.size > 1
}

// Where a tree's links lead, which is worked out once for all the references.
pub type Resolver {
  strict: Landings,
  loose: Landings,
  pub readonly mended: Landings,    // where they lead once the plan is carried out
  repairs: Map<Id, Route> = Map(),  // the route of each link that's in the wrong case
}

pub spec fn Resolver.is_for(self, entries: [Entry]) -> Bool {
  is_table(entries, @strict, :exact, 40)
    and is_table(entries, @loose, :any_case, 40)
    and walk.has_single_landings(entries, @mended)
    and is_within(entries, @strict, @mended)
    and (every link, route in @repairs { is_repair(entries, @mended, link, route) })
    and every link: Id {
      if is_link(entries, link) and not @repairs.has(link) {
        landings_of(@mended, link) == landings_of(@strict, link)
      }
    }
}

// Whether the route that the plan has to leave working only crosses links that it leaves working.
pub spec fn Resolver.backs(
  self,
  entries: [Entry],
  from: Id,
  path: [u8],
  resolution: Resolution,
) -> Bool {
  match resolution.outcome {
    :works(route) | :mendable(route) => can_retrace(entries, @mended, from, path, place_of(route))
    :ambiguous | :blocked | :missing => true
  }
}

// If other routes may cross this link, it has a route of its own that lands there.
pub spec fn Resolver.lands_by(self, link: Id, resolution: Resolution) -> Bool {
  every landing in landings_of(@mended, link) {
    resolution.outcome is :works(route) | :mendable(route) and lands_as(landing, route)
  }
}

pub fn Resolver.new(tree: Tree) -> Resolver {
  claim result.is_for(tree.entries)

  strict = walk.landings(tree, :exact)
  var resolver = Resolver { mended: strict, strict, loose: walk.landings(tree, :any_case) }

  // A link's nearest route may cross one that isn't mended yet, so a detour is the last resort.
  while resolver.mend_links(tree, may_detour: false)
    or resolver.mend_links(tree, may_detour: true) {}
  resolver
}

// Finds a route for each broken asset link that means one file, and returns whether it found any. A
// route only crosses links that work or were mended earlier, so the plan can't make a loop.
fn Resolver.mend_links(edit self, tree: Tree, may_detour: Bool) -> Bool {
  proved require @is_for(tree.entries)
  claim @is_for(tree.entries)

  mended_before = @repairs.size
  for link in tree.links {
    invariant @is_for(tree.entries)

    is_broken = (@mended.get(link) else []).is_empty()
    if not is_broken or not tree.entries[link].is_asset or (@loose.get(link) else []).size != 1 {
      continue
    }

    // Other routes may only count on this one if the plan will edit the link.
    if follow_link(tree, @mended, link, :any_case).routes is [route]
        and (may_detour or not @is_detour(tree, link, route))
        and @judge_link(tree, link, route).outcome is :mendable(_) {
      spec before = @mended
      @mended[link] = [Landing { end: route.end, links_followed: route.links_followed + 1 }]
      @repairs[link] = route
      prove is_within(tree.entries, before, @mended)
      prove every other, repair in @repairs { is_repair(tree.entries, @mended, other, repair) } by {
        spec path = target_of(tree.entries, other)
        more_links_keep_a_route(
          tree.entries,
          before,
          @mended,
          start_of(parent_of(tree.entries, other), path),
          path.parts('/'),
          repair.named,
        )
      }
    }
  }

  @repairs.size > mended_before
}

// Whether another route for this link would be nearer to what's written, if every link worked.
fn Resolver.is_detour(self, tree: Tree, link: Id, route: Route) -> Bool {
  follow_link(tree, @loose, link, :any_case).routes
    .any(other => other.misspelled < route.misspelled)
}

// Resolves a path from the asset folder.
pub fn Resolver.resolve(self, tree: Tree, path: Str) -> Resolution {
  proved require @is_for(tree.entries)
  claim result.is_about(tree.entries, tree.top, path)
  claim @backs(tree.entries, tree.top, path, result)
  claim if result.outcome is :blocked {
    any link: Id { is_link(tree.entries, link) }
  }

  strict = follow(tree, @strict, tree.top, path, :exact)
  if strict.routes.is_empty() { return @resolve_broken(tree, path) }

  proof working_path_can_be_retraced(
    tree.entries,
    @strict,
    @mended,
    start_of(tree.top, path),
    path.parts('/'),
  )
  judge(strict.routes.first(), follow(tree, @loose, tree.top, path, :any_case), none)
}

// Resolves the path that's meant by a line which doesn't work as it's written. To spell one twin
// exactly settles nothing here, since that twin isn't being loaded today.
pub fn Resolver.resolve_broken(self, tree: Tree, path: Str) -> Resolution {
  proved require @is_for(tree.entries)
  claim result.is_verdict(tree.entries, tree.top, path, none)
  claim @backs(tree.entries, tree.top, path, result)
  claim if result.outcome is :blocked {
    any link: Id { is_link(tree.entries, link) }
  }

  routes = follow(tree, @mended, tree.top, path, :any_case).routes
  prove routes.size == 0 or walk.reaches(routes, routes[0].end)
  resolution = judge(none, follow(tree, @loose, tree.top, path, :any_case), routes.first())
  proof if is_table(tree.entries, @mended, :any_case, 40) and resolution.meanings is [only] {
    prove resolution.meanings.has(only) and could_mean(tree.entries, tree.top, path, only)
    prove routes.first() is some(route) and could_mean(tree.entries, tree.top, path, route.end)
  }

  resolution
}

// Resolves a link's target, which is a reference too.
pub fn Resolver.resolve_link(self, tree: Tree, link: Id) -> Resolution {
  proved require @is_for(tree.entries)
  claim result.is_about(tree.entries, parent_of(tree.entries, link), target_of(tree.entries, link))
  claim @backs(tree.entries, parent_of(tree.entries, link), target_of(tree.entries, link), result)
  claim tree.entries[link].is_asset or result.outcome is not :mendable(_)

  claim @lands_by(link, result)

  spec path = target_of(tree.entries, link)
  spec start = start_of(parent_of(tree.entries, link), path)
  proof working_path_can_be_retraced(tree.entries, @strict, @mended, start, path.parts('/'))
  proof deeper_is_the_same(tree.entries, start, path.parts('/'), 39, 40)
  resolution = @judge_link(tree, link, @repairs.get(link))
  prove is_link(tree.entries, link)
  proof if @repairs.get(link) is some(route) {
    prove resolution.meanings.has(route.end)
    prove every at in 0..resolution.meanings.size { resolution.meanings[at] == route.end } by {
      prove resolution.meanings.has(resolution.meanings[at])
    }

    prove resolution.meanings.size == 1 by {
      prove if resolution.meanings.size > 1 { resolution.meanings[0] != resolution.meanings[1] }
    }
  }

  resolution
}

fn Resolver.judge_link(self, tree: Tree, link: Id, take repair: Route?) -> Resolution {
  proved require @is_for(tree.entries)
  claim result.is_about(tree.entries, parent_of(tree.entries, link), target_of(tree.entries, link))
  claim if result.outcome is :mendable(route) { old repair == route }
  claim if result.outcome is :blocked and old repair is some(route) {
    result.meanings != [route.end]
  }

  strict = follow_link(tree, @strict, link, :exact)
  judge(strict.routes.first(), follow_link(tree, @loose, link, :any_case), repair)
}

fn judge(take strict: Route?, take loose: Walk, take repair: Route?) -> Resolution {
  claim result.meanings == (old loose).routes.map(route => route.end)
  claim (result.outcome is :works(_)) == (old strict is not none)
  claim if result.outcome is :works(route) { old strict == route }

  // A reference is only repaired toward the one file that it can mean.
  claim if result.outcome is :mendable(route) { result.meanings == [route.end] }
  claim if result.outcome is :mendable(route) { old repair == route }
  claim if old strict is none and old repair is some(route) and result.meanings == [route.end] {
    result.outcome is :mendable(_)
  }

  meanings = loose.routes.map(route => route.end)
  outcome: Outcome = match (strict, meanings[..], repair) {
    (some(route), _, _) => :works(route)
    (_, [], _) => :missing
    (_, [only], some(route)) if route.end == only => :mendable(route)
    (_, [_], _) => :blocked
    else => :ambiguous
  }

  Resolution { outcome, meanings, forks: loose.forks }
}
