// Decides what a reference means, from where it leads strictly and with case ignored.
import ./tree { Id, Tree }
import ./walk { Route, Walk, follow }

pub type Outcome =
  | works(Route)
  | wrong_case(Route)  // It means one file, which it reaches only if case is ignored.
  | ambiguous
  | missing

pub data Resolution {
  outcome: Outcome,
  meanings: List<Id>,  // all that it reaches when case is ignored
  forks: List<Id>,
}

// Returns the route that the plan has to leave working, if there is one.
pub fn Resolution.route(self) -> read Route? {
  match @outcome {
    :works(route) | :wrong_case(route) => route
    :ambiguous | :missing => none
  }
}

pub fn Resolution.needs_person(self) -> Bool {
  claim if @meanings.size > 1 { result }

  @route() is none or @meanings.size > 1
}

pub fn resolve(tree: Tree, start: Id, path: Str) -> Resolution {
  judge(follow(tree, start, path, :exact), follow(tree, start, path, :any_case))
}

fn judge(take strict: Walk, take loose: Walk) -> Resolution {
  claim result.meanings == (old loose).routes.map(route => route.end)
  claim (result.outcome is :works(_)) == ((old strict).routes.size > 0)
  claim if result.outcome is :works(route) { route == (old strict).routes[0] }

  // A reference is only repaired toward the one file that it can mean.
  claim if result.outcome is :wrong_case(route) { result.meanings == [route.end] }
  claim if (old strict).routes.is_empty() and result.meanings.size == 1 {
    result.outcome is :wrong_case(_)
  }

  meanings = loose.routes.map(route => route.end)
  outcome: Outcome = match (strict.routes[..], loose.routes[..]) {
    ([route, ..], _) => :works(route)
    ([], []) => :missing
    ([], [route]) => :wrong_case(route)
    else => :ambiguous
  }

  Resolution { outcome, meanings, forks: loose.forks }
}
