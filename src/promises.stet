// What a plan promises, in the terms of model.stet. `plan.make` is proved to keep each of these.
import ./model { are_twins, could_fork, could_mean, is_name, look_up, opens, parent_of, target_of }
import ./plan { Decision, Finding, Plan, Reference }
import ./tree { Entry, Id, Tree, is_link }

pub spec fn are_kept(tree: Tree, references: [Reference], plan: Plan) -> Bool {
  covers_all(tree, references, plan.findings)
    and has_true_verdicts(tree, plan.findings)
    and never_guesses(tree, plan.findings)
    and needs_fewest_edits(tree.entries, plan)
    and reports_true_costs(tree.entries, plan)
}

// The folder that a reference starts from.
pub spec fn base_of(tree: Tree, reference: Reference) -> Id {
  match reference.source {
    :line(_, _) => tree.top
    :link(link) => parent_of(tree.entries, link)
  }
}

pub spec fn is_asset(entries: [Entry], id: Id) -> Bool {
  Int(id) < entries.size and entries[Int(id)].is_asset
}

pub spec fn is_dangling(entries: [Entry], link: Id) -> Bool {
  from = parent_of(entries, link)
  path = target_of(entries, link)
  opens(entries, from, path) is none
    and every file: Id { not could_mean(entries, from, path, file) }
}

// There's one finding for each line, and then one for each of the assets' links that isn't
// dangling.
pub spec fn covers_all(tree: Tree, references: [Reference], findings: [Finding]) -> Bool {
  references.size <= findings.size
    and (every at, finding in findings {
      match finding.reference.source {
        :line(_, _) => references.get(at) == finding.reference
        :link(link) => at >= references.size
          and is_link(tree.entries, link)
          and is_asset(tree.entries, link)
          and finding.reference.path == target_of(tree.entries, link)
          and every earlier in 0..at { findings[earlier].reference.source != :link(link) }
      }
    })
    and every link: Id {
      if is_link(tree.entries, link)
          and is_asset(tree.entries, link)
          and not is_dangling(tree.entries, link) {
        any finding in findings { finding.reference.source == :link(link) }
      }
    }
}

pub spec fn has_true_verdicts(tree: Tree, findings: [Finding]) -> Bool {
  every finding in findings {
    finding.resolution.is_about(
      tree.entries,
      base_of(tree, finding.reference),
      finding.reference.path,
    )
  }
}

// A reference that could mean two files is left for a person. If it doesn't work today it isn't
// edited, and nor is one that's missing.
pub spec fn never_guesses(tree: Tree, findings: [Finding]) -> Bool {
  every finding in findings {
    from = base_of(tree, finding.reference)
    path = finding.reference.path
    is_left_alone = finding.new_path == path or opens(tree.entries, from, path) is not none
    (is_left_alone or any file: Id { could_mean(tree.entries, from, path, file) })
      and every one: Id {
        every other: Id {
          if one != other
              and could_mean(tree.entries, from, path, one)
              and could_mean(tree.entries, from, path, other) {
            is_left_alone and finding.resolution.needs_person()
          }
        }
      }
  }
}

// The name that an entry has once the renames are made.
pub spec fn new_name(entries: [Entry], decisions: [Decision], id: Id) -> Str {
  if decisions.first_where(decision => decision.entry == id and decision.is_renamed)
      is some(decision) {
    return decision.rival
  }

  old_name(entries, id)
}

pub spec fn old_name(entries: [Entry], id: Id) -> Str {
  if Int(id) < entries.size { entries[Int(id)].name } else { "" }
}

// The entry that each name in a reference stands for. An unclear or missing one has no say.
pub spec fn entries_named(finding: Finding) -> [Id] {
  match finding.resolution.outcome {
    :works(route) | :wrong_case(route) => route.named
    :ambiguous | :blocked | :missing => []
  }
}

// How many of the names `written` stand for `id`, and aren't `spelling`.
pub spec fn misspellings(written: [[u8]], named: [Id], id: Id, spelling: [u8]) -> Int {
  last = written.last() else return 0
  misspellings(written[..written.size - 1], named, id, spelling)
    + if named.get(written.size - 1) == id and last != spelling { 1 } else { 0 }
}

// How many names in the references would have to be edited for `id` to have this spelling.
pub spec fn reference_edits(findings: [Finding], id: Id, spelling: [u8]) -> Int {
  findings.sum(
    finding => misspellings(
      finding.reference.path.parts('/').filter(is_name),
      entries_named(finding),
      id,
      spelling,
    )
  )
}

// A rename counts as one more edit.
pub spec fn edits(entries: [Entry], findings: [Finding], id: Id, spelling: [u8]) -> Int {
  reference_edits(findings, id, spelling) + if spelling == old_name(entries, id) { 0 } else { 1 }
}

// Whether a link goes through `id`. If it's broken, only the twins that it could go through count.
pub spec fn relies_on(entries: [Entry], link: Id, id: Id) -> Bool {
  from = parent_of(entries, link)
  path = target_of(entries, link)
  match look_up(entries, from, path) {
    some(place) => place.named.has(id)
    none => could_fork(entries, from, path, id)
  }
}

pub spec fn is_linked_from_outside(entries: [Entry], id: Id) -> Bool {
  any link: Id {
    is_link(entries, link) and not is_asset(entries, link) and relies_on(entries, link, id)
  }
}

// Whether `id` is a twin that an unclear reference could go through.
pub spec fn is_in_doubt(findings: [Finding], id: Id) -> Bool {
  any finding in findings {
    finding.resolution.outcome is :ambiguous | :blocked and finding.resolution.forks.has(id)
  }
}

// Each name gets the spelling that needs the fewest edits, and a tie keeps it. Only three things
// stand in the way: a link outside, an unclear reference, and a twin that has or gets the spelling.
pub spec fn needs_fewest_edits(entries: [Entry], plan: Plan) -> Bool {
  every id: Id {
    was = old_name(entries, id)
    now = new_name(entries, plan.decisions, id)
    spent = edits(entries, plan.findings, id, now)
    if not is_asset(entries, id)
        or is_linked_from_outside(entries, id)
        or is_in_doubt(plan.findings, id) {
      now == was
    } else {
      (now == was or spent < edits(entries, plan.findings, id, was)) and every other: Text {
        spent <= edits(entries, plan.findings, id, other) or any twin: Id {
          are_twins(entries, id, twin)
            and (other == old_name(entries, twin)
              or other == new_name(entries, plan.decisions, twin))
        }
      }
    }
  }
}

// There's one decision for each asset that a reference spells in another way, with the true costs.
// What's in a folder has a later id than the folder, and so comes before it here.
pub spec fn reports_true_costs(entries: [Entry], plan: Plan) -> Bool {
  (every decision in plan.decisions {
    id = decision.entry
    was = old_name(entries, id)
    is_asset(entries, id)
      and decision.rival != was
      and decision.edits_to_keep == edits(entries, plan.findings, id, was)
      and decision.edits_to_rename == edits(entries, plan.findings, id, decision.rival)
      and decision.is_linked_from_outside == is_linked_from_outside(entries, id)
      and (decision.is_renamed or every other: Text {
        other == was or decision.edits_to_rename <= edits(entries, plan.findings, id, other)
      })
  })
    and (every later in 0..plan.decisions.size {
      every earlier in 0..later { plan.decisions[earlier].entry > plan.decisions[later].entry }
    })
    and every id: Id {
      if is_asset(entries, id) and edits(entries, plan.findings, id, old_name(entries, id)) > 0 {
        any decision in plan.decisions { decision.entry == id }
      }
    }
}
