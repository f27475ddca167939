// Why a plan neither guesses at what a reference means, nor overlooks a file that it could mean.
part of plan

proof fn verdicts_rule_out_guesses(tree: Tree, findings: [Finding]) {
  require has_true_verdicts(tree, findings)
  require every finding in findings {
    finding.resolution.outcome is :works(_) | :mendable(_)
      or finding.right_path == finding.reference.path
  }

  claim promises.never_guesses(tree, findings)
}

// What Linux opens is one of the things that a path could mean.
proof fn exact_case_is_a_meaning(entries: [Entry], start: Id, parts: [[u8]], depth: Int) {
  require is_tree(entries)
  decreases (max(depth, 0), parts.size)
  claim if arrive(entries, start, parts, depth) is some(place) {
    model.may_reach(entries, start, parts, depth, place.at)
  }

  if parts.last() is some(part) {
    exact_case_is_a_meaning(entries, start, parts[..parts.size - 1], depth)
    if depth > 0
        and arrive(entries, start, parts[..parts.size - 1], depth) is some(here)
        and model.child(entries, here.at, part) is some(link) {
      path = target_of(entries, link)
      from = start_of(parent_of(entries, link), path)
      exact_case_is_a_meaning(entries, from, path.parts('/'), depth - 1)
    }
  }
}

proof fn every_meaning_is_reached_or_listed(tree: Tree, plan: Plan) {
  require has_true_verdicts(tree, plan.findings), promises.only_respells(tree, plan)
  claim promises.overlooks_nothing(tree, plan)

  prove every finding in plan.findings {
    if finding.resolution.outcome is :works(route) { finding.resolution.meanings.has(route.end) }
  } by {
    path = finding.reference.path
    start = start_of(base_of(tree, finding.reference), path)
    exact_case_is_a_meaning(tree.entries, start, path.parts('/'), 40)
  }
}
