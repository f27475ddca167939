// What a plan promises, in the terms of model.stet. `plan.make` is proved to keep each of these.
import ./model { could_mean, look_up, opens, parent_of, target_of }
import ./plan { Finding, Plan, Reference }
import ./tree { Entry, Id, Tree, is_link }

pub spec fn are_kept(tree: Tree, references: [Reference], plan: Plan) -> Bool {
  covers_all(tree, references, plan.findings)
    and has_true_verdicts(tree, plan.findings)
    and never_guesses(tree, plan.findings)
}

// The folder that a reference starts from.
pub spec fn base_of(tree: Tree, reference: Reference) -> Id {
  match reference.source {
    :line(_, _) => tree.top
    :link(link) => parent_of(tree.entries, link)
  }
}

pub spec fn is_asset(entries: [Entry], id: Id) -> Bool {
  Int(id) < entries.size and entries[Int(id)].is_asset
}

pub spec fn is_dangling(entries: [Entry], link: Id) -> Bool {
  from = parent_of(entries, link)
  path = target_of(entries, link)
  opens(entries, from, path) is none
    and every file: Id { not could_mean(entries, from, path, file) }
}

// There's one finding for each line, and then one for each of the assets' links that isn't
// dangling.
pub spec fn covers_all(tree: Tree, references: [Reference], findings: [Finding]) -> Bool {
  references.size <= findings.size
    and (every at, finding in findings {
      match finding.reference.source {
        :line(_, _) => references.get(at) == finding.reference
        :link(link) => at >= references.size
          and is_link(tree.entries, link)
          and is_asset(tree.entries, link)
          and finding.reference.path == target_of(tree.entries, link)
          and every earlier in 0..at { findings[earlier].reference.source != :link(link) }
      }
    })
    and every link: Id {
      if is_link(tree.entries, link)
          and is_asset(tree.entries, link)
          and not is_dangling(tree.entries, link) {
        any finding in findings { finding.reference.source == :link(link) }
      }
    }
}

pub spec fn has_true_verdicts(tree: Tree, findings: [Finding]) -> Bool {
  every finding in findings {
    finding.resolution.is_about(
      tree.entries,
      base_of(tree, finding.reference),
      finding.reference.path,
    )
  }
}

// A reference that could mean two files is left for a person. If it doesn't work today it isn't
// edited, and nor is one that's missing.
pub spec fn never_guesses(tree: Tree, findings: [Finding]) -> Bool {
  every finding in findings {
    from = base_of(tree, finding.reference)
    path = finding.reference.path
    is_left_alone = finding.new_path == path or opens(tree.entries, from, path) is not none
    (is_left_alone or any file: Id { could_mean(tree.entries, from, path, file) })
      and every one: Id {
        every other: Id {
          if one != other
              and could_mean(tree.entries, from, path, one)
              and could_mean(tree.entries, from, path, other) {
            is_left_alone and finding.resolution.needs_person()
          }
        }
      }
  }
}
