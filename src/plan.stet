// Works out the renames and the edits that make the references work where case matters.
import ./letter_case { keeps_caseless_letters, key_of, same_key_keeps_caseless_letters }
import ./model { Place, are_twins, arrive, look_up, parent_of, start_of, target_of, through }
import ./promises {
  base_of, covers_all, has_true_verdicts, is_asset, is_in_doubt, is_in_working_locked_line,
  is_linked_from_outside, misspellings, new_name, reference_edits, respelled, carried_out,
  entries_named,
}
import ./resolve { Resolution, Resolver }
import ./spelling { Name, cost, saving }
import ./tree { Entry, Id, Tree, has_key, is_entry_name, is_link, is_tree }
import ./walk { Landings, Route, can_retrace, landings_of, place_of, retrace }

part proofs/choosing, proofs/meanings, proofs/renaming

// Where a reference is written. A link's target is one too, since a rename can break it.
pub type Source = line(list: Text, number: Int) | link(Id)

pub data Reference {
  source: Source,
  path: Text,
  is_locked: Bool = false,  // whether it's in a list that may not be edited
}

// Returns what to try next if a line finds nothing as it's written, since Windows takes a backslash
// for a slash.
pub fn with_slashes(line: Str) -> Text? {
  if line.has('\\') { line.replace("\\", "/") } else { none }
}

pub data Finding {
  reference: Reference,
  retried_as: Text? = none,  // the line with slashes, if it has backslashes and found nothing
  resolution: Resolution,
  right_path: Text,  // what the reference should say once the plan is carried out
}

// Returns the path that the resolution is about.
pub fn Finding.meant(self) -> Str { @retried_as else @reference.path }

// Returns what the reference says once the plan is carried out.
pub fn Finding.new_path(self) -> Str {
  if @reference.is_locked { @reference.path } else { @right_path }
}

pub fn Finding.is_edited(self) -> Bool { @new_path() != @reference.path }

// Whether the reference needs an edit that the plan may not make.
pub fn Finding.needs_locked_edit(self) -> Bool {
  @reference.is_locked and @right_path != @reference.path
}

pub fn Finding.needs_person(self) -> Bool { @resolution.needs_person() or @needs_locked_edit() }

// Whether it's broken today, and the renames or a link's edit put it right as it's written.
pub fn Finding.is_mended_without_edit(self) -> Bool {
  @resolution.outcome is :mendable(_) and @right_path == @reference.path
}

// How a reference stands today.
pub type Status = working | wrong_case | backslashes | unclear | missing

pub fn Finding.status(self) -> Status {
  match @resolution.outcome {
    :works(_) => :working
    :mendable(_) => if @retried_as is none { :wrong_case } else { :backslashes }
    :ambiguous | :blocked => :unclear
    :missing => :missing
  }
}

// Why a reference is left for a person.
pub type Problem = second_meaning | locked | ambiguous | blocked | missing

pub fn Finding.problem(self) -> Problem? {
  claim (result is not none) == @needs_person()

  match @resolution.outcome {
    :works(_) | :mendable(_) if @resolution.meanings.size > 1 => :second_meaning
    :works(_) | :mendable(_) if @needs_locked_edit() => :locked
    :works(_) | :mendable(_) => none
    :ambiguous => :ambiguous
    :blocked => :blocked
    :missing => :missing
  }
}

// What becomes of a name that some reference spells in another way.
pub data Decision {
  entry: Id,
  rival: Text,  // its new name, or else the one that it came nearest to getting
  is_renamed: Bool,
  is_linked_from_outside: Bool,
  is_in_working_locked_line: Bool,
  edits_to_keep: Int,
  edits_to_rename: Int,
}

pub data Plan {
  findings: List<Finding>,    // one for each reference, and then each link that leads somewhere
  decisions: List<Decision>,  // A folder comes after all that's in it.
}

pub fn Plan.is_all_well(self) -> Bool {
  @findings.all(
    finding => finding.resolution.outcome is :works(_) and not finding.resolution.needs_person()
  )
}

pub spec fn are_lines(references: [Reference]) -> Bool {
  every reference in references { reference.source is :line(_, _) }
}

pub fn make(tree: Tree, take references: List<Reference>) -> Plan {
  proved require are_lines(references)
  claim promises.are_kept(tree, references, result)
  claim is_sound(tree, result)

  plan = draft(tree, references)
  if not is_sound(tree, plan) { panic("the plan failed its rehearsal, so it wasn't printed") }
  plan
}

// The promises are proved here, where they can't lean on the rehearsal.
fn draft(tree: Tree, take references: List<Reference>) -> Plan {
  proved require are_lines(references)
  claim promises.are_kept(tree, references, result)

  resolver = Resolver(tree)
  var findings = survey(tree, resolver, references)
  held = Held {
    by_outside_links: linked_from_outside(tree, resolver),
    by_locked_lines: in_working_locked_lines(findings),
  }

  names = weigh(tree, findings, held)
  chosen = choose_spellings(tree, names)
  proof chosen_names_only_change_case(tree, resolver, findings, names.items, chosen.items)
  respell_all(edit findings, chosen)
  plan = Plan { findings, decisions: decide(tree, names, chosen, held) }
  proof verdicts_rule_out_guesses(tree, plan.findings)
  proof choice_is_as_promised(tree.entries, names.items, chosen.items, held, plan)
  proof plan_only_changes_case(tree, resolver, chosen.items, plan)
  proof caseless_letters_are_spared(tree.entries, plan)
  proof carrying_out_renames(tree, old references, chosen.items, plan)
  proof locked_lines_keep_their_paths(tree, chosen.items, plan.findings)
  proof carrying_out_keeps_routes(tree, old references, resolver, chosen.items, plan)
  proof every_meaning_is_reached_or_listed(tree, plan)
  plan
}

fn survey(tree: Tree, resolver: Resolver, take references: List<Reference>) -> List<Finding> {
  proved require resolver.is_for(tree.entries) and are_lines(references)
  claim covers_all(tree, references, result) and has_true_verdicts(tree, result)
  claim are_backed(tree, resolver, result) and promises.asks_only_when_needed(tree.entries, result)
  claim every finding in result { finding.right_path == finding.reference.path }

  var findings = List<Finding>()
  for at, reference in take references {
    invariant findings.size == at
      and every done, finding in findings { finding.reference == (old references)[done] }

    findings.push(survey_line(tree, resolver, reference))
  }

  for at, link in tree.links {
    invariant every done, finding in findings {
      match finding.reference.source {
        :line(_, _) => (old references).get(done) == finding.reference
        :link(id) => done >= (old references).size
          and tree.links[..at].has(id)
          and is_asset(tree.entries, id)
          and finding.reference.path == target_of(tree.entries, id)
          and not finding.reference.is_locked
          and every earlier in 0..done { findings[earlier].reference.source != :link(id) }
      }
    }

    invariant every id in tree.links[..at] {
      if is_asset(tree.entries, id) and not promises.is_dangling(tree.entries, id) {
        any finding in findings { finding.reference.source == :link(id) }
      }
    }

    if not tree.entries[link].is_asset { continue }
    resolution = resolver.resolve_link(tree, link)

    // A dangling link only matters to the references through it, and those are reported.
    if resolution.outcome is :missing { continue }
    reference = Reference { source: :link(link), path: tree.target(link) }
    findings.push(Finding { right_path: reference.path, reference, resolution })
  }

  findings
}

fn survey_line(tree: Tree, resolver: Resolver, take reference: Reference) -> Finding {
  proved require resolver.is_for(tree.entries) and reference.source is :line(_, _)
  claim result.reference == old reference and result.right_path == result.reference.path
  claim has_true_verdicts(tree, [result]) and are_backed(tree, resolver, [result])
  claim promises.asks_only_when_needed(tree.entries, [result])

  var resolution = resolver.resolve(tree, reference.path)
  retried_as = if resolution.outcome is :missing { with_slashes(reference.path) } else { none }
  if retried_as is some(path) { resolution = resolver.resolve_broken(tree, path) }
  Finding { right_path: reference.path, reference, retried_as, resolution }
}

// The entries that have to keep their names, for the sake of a reference that the plan can't edit.
data Held { by_outside_links: Set<Id>, by_locked_lines: Set<Id> }

spec fn Held.has(self, id: Id) -> Bool { @by_outside_links.has(id) or @by_locked_lines.has(id) }

// The plan can't edit a link outside the asset folder, so the names that one relies on have to
// stay.
fn linked_from_outside(tree: Tree, resolver: Resolver) -> Set<Id> {
  proved require resolver.is_for(tree.entries)

  claim every id: Id { result.has(id) == is_linked_from_outside(tree.entries, id) }

  var ids = Set<Id>()
  for at, link in tree.links {
    invariant every id: Id {
      ids.has(id) == any done in tree.links[..at] {
        not is_asset(tree.entries, done) and promises.relies_on(tree.entries, done, id)
      }
    }

    if tree.entries[link].is_asset { continue }
    resolution = resolver.resolve_link(tree, link)
    ids.extend(if resolution.route() is some(route) { route.named } else { resolution.forks })
  }

  ids
}

// A locked line can't follow a rename, so if it works, the names in it have to stay.
fn in_working_locked_lines(findings: [Finding]) -> Set<Id> {
  claim every id: Id { result.has(id) == is_in_working_locked_line(findings, id) }

  var ids = Set<Id>()
  for finding in findings {
    if finding.reference.is_locked and finding.resolution.outcome is :works(route) {
      ids.extend(route.named)
    }
  }

  ids
}

// Collects how the references spell each entry's name.
fn weigh(tree: Tree, findings: [Finding], held: Held) -> SideTable<Id, Name> {
  claim are_names_of(tree.entries, result.items) and has_every_mention(findings, result.items)
  claim every id: Id, _ in tree.entries {
    result[id].is_pinned == (held.has(id) or is_in_doubt(findings, id))
  }

  var names =
    SideTable<Id, Name>.filled_by(tree.entries, entry => Name { current: entry.name, mentions: [] })
  pin(edit names, held.by_outside_links.union(held.by_locked_lines).keys())
  for at, finding in findings {
    invariant are_names_of(tree.entries, names.items)
      and has_every_mention(findings[..at], names.items)
    invariant every id: Id, _ in tree.entries {
      names[id].is_pinned == (held.has(id) or is_in_doubt(findings[..at], id))
    }

    if finding.resolution.route() is some(route) {
      add_mentions(edit names, finding.meant(), route.named)
    } else if finding.resolution.outcome is not :missing {
      // Renaming one of these twins could make the choice that's left for a person.
      pin(edit names, finding.resolution.forks)
    }
  }

  names
}

fn pin(edit names: SideTable<Id, Name>, ids: [Id]) {
  claim names.items.size == (old names).items.size
  claim every id: Id {
    if (old names).items.get(Int(id)) is some(was) {
      names[id] == Name { ..was, is_pinned: was.is_pinned or ids.has(id) }
    }
  }

  for id in ids { names[id].is_pinned = true }
}

fn add_mentions(edit names: SideTable<Id, Name>, path: Str, named: [Id]) {
  claim adds_mentions((old names).items, path.parts('/').filter(model.is_name), named, names.items)

  written = walk.names_in(path)
  for at, name in written {
    invariant adds_mentions((old names).items, written[..at], named, names.items)

    names[named[at]].mentions.push(name)
  }
}

// Returns the name that each entry will have.
fn choose_spellings(tree: Tree, names: SideTable<Id, Name>) -> SideTable<Id, Text> {
  proved require are_names_of(tree.entries, names.items)
  claim are_well_chosen(tree.entries, names.items, result.items)

  var chosen = SideTable<Id, Text>.filled_by(tree.entries, entry => entry.name)
  for at, entry in tree.entries {
    invariant chosen.items.size == tree.entries.size
    invariant every id: Id, each_entry in tree.entries {
      each_entry.is_asset or chosen[id] == each_entry.name
    }

    invariant every id: Id, each_entry in tree.entries {
      if each_entry.is_asset and has_namesake_before(tree.entries, id, at) {
        is_well_chosen(tree.entries, names.items, chosen.items, id)
      }
    }

    id = Id(at)
    if entry.is_asset and tree.namesakes(id)[0] == id {
      choose_for_twins(tree, names, id, edit chosen)
    }
  }

  chosen
}

fn choose_for_twins(
  tree: Tree,
  names: SideTable<Id, Name>,
  first: Id,
  edit chosen: SideTable<Id, Text>,
) {
  proved require are_names_of(tree.entries, names.items) and chosen.items.size == tree.entries.size
  proved require is_asset(tree.entries, first)
  claim chosen.items.size == tree.entries.size
  claim every id: Id, _ in tree.entries {
    if id == first or are_twins(tree.entries, first, id) {
      is_well_chosen(tree.entries, names.items, chosen.items, id)
    } else {
      chosen[id] == (old chosen)[id]
    }
  }

  twins = tree.namesakes(first)
  prove are_namesakes(tree.entries, first, twins)
  weighed = twins.map(twin => names[twin])
  spellings = spelling.choose(weighed)
  for at, twin in twins {
    invariant every id: Id, _ in tree.entries { twins.has(id) or chosen[id] == (old chosen)[id] }

    chosen[twin] = spellings[at]
  }

  prove every at in 0..twins.size {
    is_well_chosen(tree.entries, names.items, chosen.items, twins[at])
  } by {
    twin_is_well_chosen(
      tree.entries, names.items, chosen.items, first, twins, weighed, spellings, at,
    )
  }
}

// Records what becomes of each name that some reference spells in another way.
fn decide(
  tree: Tree,
  names: SideTable<Id, Name>,
  chosen: SideTable<Id, Text>,
  held: Held,
) -> List<Decision> {
  proved require are_names_of(tree.entries, names.items) and chosen.items.size == tree.entries.size
  claim are_decisions(tree.entries, names.items, chosen.items, held, 0, result)

  var decisions = List<Decision>()
  for at, entry in reverse tree.entries {
    invariant are_decisions(tree.entries, names.items, chosen.items, held, at, decisions)

    if not entry.is_asset { continue }
    id = Id(at)
    name = names[id]
    is_renamed = chosen[id] != name.current
    rival = if is_renamed { chosen[id] } else { name.rival() else continue }
    decisions.push(Decision {
      entry: id,
      is_renamed,
      is_linked_from_outside: held.by_outside_links.has(id),
      is_in_working_locked_line: held.by_locked_lines.has(id),
      edits_to_keep: name.edits(name.current),
      edits_to_rename: name.edits(rival),
      rival,
    })
  }

  decisions
}

fn respell_all(edit findings: [Finding], names: SideTable<Id, Text>) {
  proved require every finding in findings { can_respell(names.items, finding) }
  claim every finding in findings { is_respelled(names.items, finding) }
  claim every at, finding in findings {
    was = (old findings)[at]
    finding.reference == was.reference
      and finding.retried_as == was.retried_as
      and finding.resolution == was.resolution
      and (was.resolution.outcome is :works(_) | :mendable(_)
        or finding.right_path == was.right_path)
  }

  for edit finding in findings {
    if finding.resolution.route() is some(route) {
      finding.right_path = respell(names, finding.meant(), route)
    }
  }
}

// Gives each name in `path` its entry's spelling, and leaves the slashes and dots as they are.
fn respell(names: SideTable<Id, Text>, path: Str, route: Route) -> Text {
  spec written = path.parts('/')
  proved require route.named.size == written.count(model.is_name) and have_no_slash(names.items)
  claim result.parts('/') == respelled(names.items, written, route.named)

  var parts = path.split('/').list(), next = 0
  for at, edit part in parts {
    invariant next == written[..at].count(model.is_name) and next <= route.named.size
    invariant parts[..at] == respelled(names.items, written[..at], route.named[..next])
    invariant every each_part in parts { not each_part.has('/') }

    if walk.is_name(part) {
      part = names[route.named[next]]
      next += 1
    }
  }

  parts.join("/")
}

// Rehearses the plan on a copy of the tree, and follows every reference there as Linux would.
pub fn is_sound(tree: Tree, plan: Plan) -> Bool {
  var after = tree
  for decision in plan.decisions {
    // allow(slow-guard): It compares one name, once for each rename.
    if decision.is_renamed and not after.change_case(decision.entry, decision.rival) {
      return false
    }
  }

  for finding in plan.findings {
    if finding.reference.source is :link(link) { after.retarget(link, finding.new_path()) }
  }

  links = walk.landings(after, :exact)
  plan.findings.all(finding => is_honored(after, links, finding))
}

fn is_honored(after: Tree, links: Landings, finding: Finding) -> Bool {
  route = finding.resolution.route() else return finding.right_path == finding.reference.path
  if finding.resolution.outcome is :works(_) and finding.needs_locked_edit() { return false }
  rehearsal = match finding.reference.source {
    :line(_, _) => walk.follow(after, links, after.top, finding.right_path, :exact)
    :link(link) => walk.follow_link(after, links, link, :exact)
  }

  rehearsal.routes is [reached] and reached.end == route.end
}
