// What a plan promises, in the terms of model.stet. `plan.make` is proved to keep each of these.
import ./letter_case { keeps_caseless_letters, key_of }
import ./model {
  are_twins, could_fork, could_mean, finds_nothing, is_name, is_too_long, look_up, opens, parent_of,
  target_of, through,
}
import ./plan { Decision, Finding, Plan, Reference }
import ./tree { Entry, Id, Tree, is_link, is_tree }
import ./walk { place_of }

pub spec fn are_kept(tree: Tree, references: [Reference], plan: Plan) -> Bool {
  covers_all(tree, references, plan.findings)
    and has_true_verdicts(tree, plan.findings)
    and keeps_what_works(tree, plan)
    and mends_the_rest(tree, plan)
    and overlooks_nothing(tree, plan)
    and respects_locks(tree, plan)
    and only_respells(tree, plan)
    and only_changes_case(tree.entries, plan)
    and spares_caseless_letters(tree.entries, plan)
    and is_tree(carried_out(tree.entries, plan))  // No folder ends up with one name twice.
    and only_gives_names_that_fit(tree.entries, plan)
    and never_guesses(tree, plan.findings)
    and asks_only_when_needed(tree.entries, plan.findings)
    and needs_fewest_edits(tree.entries, plan)
    and reports_true_costs(tree.entries, plan)
}

// The folder that a reference starts from.
pub spec fn base_of(tree: Tree, reference: Reference) -> Id {
  match reference.source {
    :line(_, _) => tree.top
    :link(link) => parent_of(tree.entries, link)
  }
}

// The path that a reference's writer meant. A list's line that finds nothing as it's written means
// a slash by each backslash.
pub spec fn meant_by(tree: Tree, reference: Reference) -> [u8] {
  path = reference.path.bytes
  if reference.source is :line(_, _)
      and path.has('\\')
      and finds_nothing(tree.entries, tree.top, path) {
    return path.replace("\\", "/")
  }

  path
}

pub spec fn is_asset(entries: [Entry], id: Id) -> Bool {
  Int(id) < entries.size and entries[Int(id)].is_asset
}

pub spec fn is_dangling(entries: [Entry], link: Id) -> Bool {
  finds_nothing(entries, parent_of(entries, link), target_of(entries, link))
}

// There's one finding for each line, and then one for each of the assets' links that isn't
// dangling.
pub spec fn covers_all(tree: Tree, references: [Reference], findings: [Finding]) -> Bool {
  references.size <= findings.size
    and (every at, finding in findings {
      match finding.reference.source {
        :line(_, _) => references.get(at) == finding.reference
        :link(link) => at >= references.size
          and is_link(tree.entries, link)
          and is_asset(tree.entries, link)
          and finding.reference.path == target_of(tree.entries, link)
          and not finding.reference.is_locked
          and every earlier in 0..at { findings[earlier].reference.source != :link(link) }
      }
    })
    and every link: Id {
      if is_link(tree.entries, link)
          and is_asset(tree.entries, link)
          and not is_dangling(tree.entries, link) {
        any finding in findings { finding.reference.source == :link(link) }
      }
    }
}

// A reference only works if it does as it's written. All else is judged by the path that it meant,
// which the promises below can then take from the finding.
pub spec fn has_true_verdicts(tree: Tree, findings: [Finding]) -> Bool {
  every finding in findings {
    from = base_of(tree, finding.reference)
    found = look_up(tree.entries, from, finding.reference.path)
    finding.meant() == meant_by(tree, finding.reference)
      and finding.resolution.is_verdict(tree.entries, from, finding.meant(), found)
  }
}

// The tree once the entries are renamed, and the links' targets are edited.
pub spec fn carried_out(entries: [Entry], plan: Plan) -> [Entry] {
  range_list(0, min(entries.size, 1 << 32)).map(at => entry_after(entries, plan, Id(at)))
}

pub spec fn entry_after(entries: [Entry], plan: Plan, id: Id) -> Entry {
  require Int(id) < entries.size

  renamed = Entry { ..entries[Int(id)], name: new_name(entries, plan.decisions, id) }
  edited =
    plan.findings.first_where(finding => finding.reference.source == :link(id)) else return renamed
  Entry { ..renamed, kind: :link(edited.new_path()) }
}

// A reference that worked reaches the same file afterward. So does a link, even one outside.
pub spec fn keeps_what_works(tree: Tree, plan: Plan) -> Bool {
  after = carried_out(tree.entries, plan)
  (every finding in plan.findings {
    from = base_of(tree, finding.reference)
    if opens(tree.entries, from, finding.reference.path) is some(file) {
      opens(after, from, finding.new_path()) == file
    }
  })
    and every link: Id {
      if is_link(tree.entries, link)
          and through(tree.entries, link, 40) is some(place)
          and place.links <= 40 {
        through(after, link, 40) == place
      }
    }
}

// A broken reference that isn't left for a person reaches the file that it meant, in exact case.
pub spec fn mends_the_rest(tree: Tree, plan: Plan) -> Bool {
  every finding in plan.findings {
    from = base_of(tree, finding.reference)
    path = finding.reference.path
    if opens(tree.entries, from, path) is none and not finding.needs_person() {
      opens(carried_out(tree.entries, plan), from, finding.new_path()) is some(file)
        and could_mean(tree.entries, from, finding.meant(), file)
    }
  }
}

// No reference to a real file is overlooked. It reaches that file afterward, or else a person is
// told that it could mean it, or is given the path to it that a locked line should have.
pub spec fn overlooks_nothing(tree: Tree, plan: Plan) -> Bool {
  after = carried_out(tree.entries, plan)
  every finding in plan.findings {
    from = base_of(tree, finding.reference)
    every file: Id {
      if could_mean(tree.entries, from, meant_by(tree, finding.reference), file) {
        opens(after, from, finding.new_path()) == file
          or (finding.needs_locked_edit() and opens(after, from, finding.right_path) == file)
          or (finding.resolution.needs_person() and finding.resolution.meanings.has(file))
      }
    }
  }
}

// A locked line is never edited. It's only said to need an edit if it doesn't work today, and then
// the path that it should have is another one, which reaches the one file that it meant.
pub spec fn respects_locks(tree: Tree, plan: Plan) -> Bool {
  every finding in plan.findings {
    from = base_of(tree, finding.reference)
    written = finding.reference.path
    finding.new_path() == (if finding.reference.is_locked { written } else { finding.right_path })
      and finding.needs_locked_edit() == (finding.new_path() != finding.right_path)
      and if finding.needs_locked_edit() {
        opens(tree.entries, from, written) is none
          and opens(carried_out(tree.entries, plan), from, finding.right_path) is some(file)
          and finding.resolution.meanings == [file]
      }
  }
}

// An edit only gives each name its entry's new spelling, so the edits that are weighed are the ones
// that are made. They're the entries that Linux goes through afterward.
pub spec fn only_respells(tree: Tree, plan: Plan) -> Bool {
  after = carried_out(tree.entries, plan)
  every finding in plan.findings {
    if finding.resolution.outcome is :works(route) | :mendable(route) {
      finding.right_path.parts('/')
          == respelled(after.map(entry => entry.name), finding.meant().parts('/'), route.named)
        and look_up(after, base_of(tree, finding.reference), finding.right_path) == place_of(route)
    }
  }
}

// A rename changes nothing but case, and an edit differs only in case from the path that was meant.
// A broken reference that's left for a person isn't edited at all.
pub spec fn only_changes_case(entries: [Entry], plan: Plan) -> Bool {
  (every id: Id {
    key_of(new_name(entries, plan.decisions, id)) == key_of(old_name(entries, id))
  })
    and every finding in plan.findings {
      if finding.resolution.outcome is :works(_) | :mendable(_) {
        differ_only_in_case(finding.right_path.parts('/'), finding.meant().parts('/'))
      } else {
        finding.right_path == finding.reference.path
      }
    }
}

pub spec fn differ_only_in_case(parts: [[u8]], others: [[u8]]) -> Bool {
  parts.size == others.size and every at, part in parts { key_of(part) == key_of(others[at]) }
}

// No rename or edit changes a letter that comes straight after a byte that isn't valid UTF-8.
pub spec fn spares_caseless_letters(entries: [Entry], plan: Plan) -> Bool {
  (every id: Id {
    keeps_caseless_letters(old_name(entries, id), new_name(entries, plan.decisions, id))
  })
    and every finding in plan.findings {
      was = finding.meant().parts('/')
      now = finding.right_path.parts('/')
      finding.right_path == finding.reference.path
        or (now.size == was.size
          and every at, part in was { keeps_caseless_letters(part, now[at]) })
    }
}

// A path's parts, with each name replaced by that of the entry which it stands for.
pub spec fn respelled(names: [Text], parts: [[u8]], named: [Id]) -> [[u8]] {
  decreases parts.size
  claim result.size == parts.size

  part = parts.last() else return []
  if is_name(part) and named.last() is some(id) and names.get(Int(id)) is some(name) {
    return respelled(names, parts[..parts.size - 1], named[..named.size - 1]) + [name.bytes]
  }

  respelled(names, parts[..parts.size - 1], named) + [part]
}

// No rename would be refused for the length of its new name.
pub spec fn only_gives_names_that_fit(entries: [Entry], plan: Plan) -> Bool {
  every id: Id {
    now = new_name(entries, plan.decisions, id)
    now == old_name(entries, id) or not is_too_long(now)
  }
}

// A reference that could mean two files is left for a person. If it doesn't work today it isn't
// edited, and nor is one that's missing.
pub spec fn never_guesses(tree: Tree, findings: [Finding]) -> Bool {
  every finding in findings {
    from = base_of(tree, finding.reference)
    written = finding.reference.path
    path = finding.meant()
    is_left_alone = finding.new_path() == written or opens(tree.entries, from, written) is not none
    (is_left_alone or any file: Id { could_mean(tree.entries, from, path, file) })
      and every one: Id {
        every other: Id {
          if one != other
              and could_mean(tree.entries, from, path, one)
              and could_mean(tree.entries, from, path, other) {
            is_left_alone and finding.resolution.needs_person()
          }
        }
      }
  }
}

// A person gets just the references that are missing, that could mean two files, that are blocked
// by a link, or that need an edit but are locked. Which links can be mended is only tested.
pub spec fn asks_only_when_needed(entries: [Entry], findings: [Finding]) -> Bool {
  every finding in findings {
    resolution = finding.resolution
    resolution.needs_person()
        == (resolution.outcome is :missing | :blocked or resolution.meanings.size > 1)
      and finding.needs_person() == (resolution.needs_person() or finding.needs_locked_edit())
      and (resolution.outcome is not :blocked or any link: Id { is_link(entries, link) })
  }
}

// The name that an entry has once the renames are made.
pub spec fn new_name(entries: [Entry], decisions: [Decision], id: Id) -> Str {
  if decisions.first_where(decision => decision.entry == id and decision.is_renamed)
      is some(decision) {
    return decision.rival
  }

  old_name(entries, id)
}

pub spec fn old_name(entries: [Entry], id: Id) -> Str {
  if Int(id) < entries.size { entries[Int(id)].name } else { "" }
}

// The entry that each name in a reference stands for. An unclear or missing one has no say.
pub spec fn entries_named(finding: Finding) -> [Id] {
  match finding.resolution.outcome {
    :works(route) | :mendable(route) => route.named
    :ambiguous | :blocked | :missing => []
  }
}

// How many of the names `written` stand for `id`, and aren't `spelling`.
pub spec fn misspellings(written: [[u8]], named: [Id], id: Id, spelling: [u8]) -> Int {
  last = written.last() else return 0
  misspellings(written[..written.size - 1], named, id, spelling)
    + if named.get(written.size - 1) == id and last != spelling { 1 } else { 0 }
}

// How many names in the references would have to be edited for `id` to have this spelling.
pub spec fn reference_edits(findings: [Finding], id: Id, spelling: [u8]) -> Int {
  findings.sum(
    finding => misspellings(
      finding.meant().parts('/').filter(is_name),
      entries_named(finding),
      id,
      spelling,
    )
  )
}

// A rename counts as one more edit.
pub spec fn edits(entries: [Entry], findings: [Finding], id: Id, spelling: [u8]) -> Int {
  reference_edits(findings, id, spelling) + if spelling == old_name(entries, id) { 0 } else { 1 }
}

pub spec fn edits_saved(entries: [Entry], findings: [Finding], id: Id, spelling: [u8]) -> Int {
  edits(entries, findings, id, old_name(entries, id)) - edits(entries, findings, id, spelling)
}

// Whether a link goes through `id`. If it's broken, only the twins that it could go through count.
pub spec fn relies_on(entries: [Entry], link: Id, id: Id) -> Bool {
  from = parent_of(entries, link)
  path = target_of(entries, link)
  match look_up(entries, from, path) {
    some(place) => place.named.has(id)
    none => could_fork(entries, from, path, id)
  }
}

pub spec fn is_linked_from_outside(entries: [Entry], id: Id) -> Bool {
  any link: Id {
    is_link(entries, link) and not is_asset(entries, link) and relies_on(entries, link, id)
  }
}

// Whether `id` is a twin that an unclear reference could go through.
pub spec fn is_in_doubt(findings: [Finding], id: Id) -> Bool {
  any finding in findings {
    finding.resolution.outcome is :ambiguous | :blocked and finding.resolution.forks.has(id)
  }
}

// Whether a locked line works today, and one of its names stands for `id`.
pub spec fn is_in_working_locked_line(findings: [Finding], id: Id) -> Bool {
  any finding in findings {
    finding.reference.is_locked
      and finding.resolution.outcome is :works(route)
      and route.named.has(id)
  }
}

// Each name gets the spelling that needs the fewest edits, and a tie keeps it. Only five things
// stand in the way: a link outside, a locked line that works, an unclear reference, a twin that has
// the spelling or that gets it and saves at least as much by it, and the spelling's length.
pub spec fn needs_fewest_edits(entries: [Entry], plan: Plan) -> Bool {
  every id: Id {
    was = old_name(entries, id)
    now = new_name(entries, plan.decisions, id)
    spent = edits(entries, plan.findings, id, now)
    if not is_asset(entries, id)
        or is_linked_from_outside(entries, id)
        or is_in_working_locked_line(plan.findings, id)
        or is_in_doubt(plan.findings, id) {
      now == was
    } else {
      (now == was or spent < edits(entries, plan.findings, id, was)) and every other: Text {
        spent <= edits(entries, plan.findings, id, other) or is_too_long(other) or any twin: Id {
          are_twins(entries, id, twin)
            and (other == old_name(entries, twin)
              or (other == new_name(entries, plan.decisions, twin)
                and edits_saved(entries, plan.findings, twin, other)
                  >= edits_saved(entries, plan.findings, id, other)))
        }
      }
    }
  }
}

// There's one decision for each asset that a reference spells in another way, with the true costs.
// What's in a folder has a later id than the folder, and so comes before it here.
pub spec fn reports_true_costs(entries: [Entry], plan: Plan) -> Bool {
  (every decision in plan.decisions {
    id = decision.entry
    was = old_name(entries, id)
    is_asset(entries, id)
      and decision.rival != was
      and decision.edits_to_keep == edits(entries, plan.findings, id, was)
      and decision.edits_to_rename == edits(entries, plan.findings, id, decision.rival)
      and decision.is_linked_from_outside == is_linked_from_outside(entries, id)
      and decision.is_in_working_locked_line == is_in_working_locked_line(plan.findings, id)
      and (decision.is_renamed or every other: Text {
        other == was or decision.edits_to_rename <= edits(entries, plan.findings, id, other)
      })
  })
    and (every later in 0..plan.decisions.size {
      every earlier in 0..later { plan.decisions[earlier].entry > plan.decisions[later].entry }
    })
    and every id: Id {
      if is_asset(entries, id) and edits(entries, plan.findings, id, old_name(entries, id)) > 0 {
        any decision in plan.decisions { decision.entry == id }
      }
    }
}
