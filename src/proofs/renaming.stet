// Why a route still leads to its end once the plan is carried out. Each entry keeps its place, and
// still has a name of its own, so a respelled path goes through the same entries as before. That
// holds for a path with no links, then for the links whose targets are such paths, and so on.
part of plan

spec fn are_backed(tree: Tree, resolver: Resolver, findings: [Finding]) -> Bool {
  every finding in findings {
    resolver.backs(
      tree.entries,
      base_of(tree, finding.reference),
      finding.meant(),
      finding.resolution,
    )
      and if finding.reference.source is :link(link) {
        resolver.lands_by(link, finding.resolution)
      } else {
        true
      }
  }
}

spec fn have_no_slash(names: [Text]) -> Bool {
  every name in names { not name.has('/') }
}

spec fn can_respell(names: [Text], finding: Finding) -> Bool {
  have_no_slash(names)
    and if finding.resolution.outcome is :works(route) | :mendable(route) {
      route.named.size == finding.meant().parts('/').count(model.is_name)
    } else {
      true
    }
}

spec fn is_respelled(names: [Text], finding: Finding) -> Bool {
  if finding.resolution.outcome is :works(route) | :mendable(route) {
    finding.right_path.parts('/') == respelled(names, finding.meant().parts('/'), route.named)
  } else {
    true
  }
}

// Whether `spelling` is a proper name, and that of `id` but for its case.
spec fn is_spelling_of(entries: [Entry], id: Id, spelling: [u8]) -> Bool {
  is_entry_name(spelling) and has_key(entries, id, parent_of(entries, id), key_of(spelling))
}

spec fn are_spellings_of(entries: [Entry], written: [[u8]], named: [Id]) -> Bool {
  written.size == named.size and every at, id in named { is_spelling_of(entries, id, written[at]) }
}

proof fn written_names_are_spellings(
  entries: [Entry],
  links: Landings,
  start: Id,
  parts: [[u8]],
  named: [Id],
) {
  require retrace(entries, links, start, parts, named) is not none,
    every part in parts { not part.has('/') }
  decreases parts.size
  claim are_spellings_of(entries, parts.filter(model.is_name), named)

  if parts.last() is some(part) {
    written_names_are_spellings(
      entries,
      links,
      start,
      parts[..parts.size - 1],
      if model.is_name(part) { named[..named.size - 1] } else { named },
    )
  }
}

// Whether these names only change the case of some assets', and no two in a folder are the same.
spec fn are_new_names(entries: [Entry], names: [Text]) -> Bool {
  names.size == entries.size and every id: Id {
    if entries.get(Int(id)) is some(entry) and names[Int(id)] != entry.name {
      entry.is_asset
        and is_spelling_of(entries, id, names[Int(id)])
        and not is_taken(entries, names, id, names[Int(id)])
    }
  }
}

proof fn chosen_names_only_change_case(
  tree: Tree,
  resolver: Resolver,
  findings: [Finding],
  names: [Name],
  chosen: [Text],
) {
  require are_backed(tree, resolver, findings), are_names_of(tree.entries, names)
  require has_every_mention(findings, names), are_well_chosen(tree.entries, names, chosen)
  claim are_new_names(tree.entries, chosen)
  claim every finding in findings { can_respell(chosen, finding) }

  prove every finding in findings {
    if finding.resolution.outcome is :works(route) | :mendable(route) {
      are_spellings_of(tree.entries, finding.meant().parts('/').filter(model.is_name), route.named)
    }
  } by {
    path = finding.meant()
    written_names_are_spellings(
      tree.entries,
      resolver.mended,
      start_of(base_of(tree, finding.reference), path),
      path.parts('/'),
      entries_named(finding),
    )
  }

  prove every id: Id, entry in tree.entries {
    chosen[Int(id)] == entry.name or is_spelling_of(tree.entries, id, chosen[Int(id)])
  } by {
    if not is_spelling_of(tree.entries, id, chosen[Int(id)]) {
      non_spelling_is_never_cheaper(tree.entries, findings, id, chosen[Int(id)], entry.name)
      name = names[Int(id)]
      now = chosen[Int(id)]
      prove other_mentions(name, now) >= other_mentions(name, name.current)
    }
  }

  prove have_no_slash(chosen)
}

proof fn non_spelling_is_never_cheaper(
  entries: [Entry],
  findings: [Finding],
  id: Id,
  non_spelling: [u8],
  other: [u8],
) {
  require not is_spelling_of(entries, id, non_spelling)
  require every finding in findings {
    if finding.resolution.outcome is :works(route) | :mendable(route) {
      are_spellings_of(entries, finding.meant().parts('/').filter(model.is_name), route.named)
    }
  }

  decreases findings.size
  claim reference_edits(findings, id, non_spelling) >= reference_edits(findings, id, other)

  if findings.last() is some(finding) {
    non_spelling_is_never_cheaper(entries, findings[..findings.size - 1], id, non_spelling, other)
  }
}

proof fn respelling_keeps_keys(
  entries: [Entry],
  links: Landings,
  names: [Text],
  start: Id,
  parts: [[u8]],
  named: [Id],
) {
  require are_new_names(entries, names), retrace(entries, links, start, parts, named) is not none
  decreases parts.size
  claim promises.differ_only_in_case(respelled(names, parts, named), parts)

  if parts.last() is some(part) {
    earlier = if model.is_name(part) { named[..named.size - 1] } else { named }
    respelling_keeps_keys(entries, links, names, start, parts[..parts.size - 1], earlier)
  }
}

proof fn plan_only_changes_case(tree: Tree, resolver: Resolver, names: [Text], plan: Plan) {
  require are_new_names(tree.entries, names), are_backed(tree, resolver, plan.findings)
  require every id: Id {
    new_name(tree.entries, plan.decisions, id) == (names.get(Int(id)) else "")
  }

  require every finding in plan.findings {
    is_respelled(names, finding)
      and (finding.resolution.outcome is :works(_) | :mendable(_)
        or finding.right_path == finding.reference.path)
  }

  claim promises.only_changes_case(tree.entries, plan)

  prove every finding in plan.findings {
    if finding.resolution.outcome is :works(_) | :mendable(_) {
      promises.differ_only_in_case(finding.right_path.parts('/'), finding.meant().parts('/'))
    }
  } by {
    path = finding.meant()
    respelling_keeps_keys(
      tree.entries,
      resolver.mended,
      names,
      start_of(base_of(tree, finding.reference), path),
      path.parts('/'),
      entries_named(finding),
    )
  }
}

// Whether `after` is the same tree with these names, whatever its links' targets are.
spec fn is_renamed(entries: [Entry], names: [Text], after: [Entry]) -> Bool {
  after.size == entries.size and names.size == entries.size and every at, entry in after {
    was = entries[at]
    entry.name == names[at]
      and entry.parent == was.parent
      and entry.is_asset == was.is_asset
      and (entry.kind is :folder) == (was.kind is :folder)
      and (entry.kind is :link(_)) == (was.kind is :link(_))
  }
}

proof fn carrying_out_renames(tree: Tree, references: [Reference], names: [Text], plan: Plan) {
  spec after = carried_out(tree.entries, plan)

  require covers_all(tree, references, plan.findings), are_new_names(tree.entries, names)
  require every id: Id {
    new_name(tree.entries, plan.decisions, id) == (names.get(Int(id)) else "")
  }

  claim is_renamed(tree.entries, names, after) and is_tree(after)

  new_names_make_a_tree(tree.entries, names, after)
}

proof fn new_names_make_a_tree(entries: [Entry], names: [Text], after: [Entry]) {
  require is_tree(entries), are_new_names(entries, names), is_renamed(entries, names, after)
  claim is_tree(after)
}

// Whether each landing in the table that takes at most `most` links is true of `after`.
spec fn landings_hold(after: [Entry], links: Landings, most: Int) -> Bool {
  every link: Id {
    if is_link(after, link)
        and landings_of(links, link).first() is some(landing)
        and landing.links_followed <= most {
      through(after, link, most)
        == Place { at: landing.end, named: [link], links: landing.links_followed }
    }
  }
}

spec fn count_themselves(entries: [Entry], links: Landings) -> Bool {
  every link: Id {
    if is_link(entries, link) and landings_of(links, link).first() is some(landing) {
      landing.links_followed >= 1
    }
  }
}

proof fn respelled_parts_arrive(
  entries: [Entry],
  links: Landings,
  names: [Text],
  after: [Entry],
  start: Id,
  parts: [[u8]],
  named: [Id],
  most: Int,
) {
  require is_renamed(entries, names, after),
    is_tree(after),
    landings_hold(after, links, most),
    count_themselves(entries, links)
  decreases parts.size
  claim if retrace(entries, links, start, parts, named) is some(place) {
    place.links >= 0
      and (place.links > most
        or arrive(after, start, respelled(names, parts, named), most) == place)
  }

  if parts.last() is some(part) and retrace(entries, links, start, parts, named) is not none {
    earlier = if model.is_name(part) { named[..named.size - 1] } else { named }
    respelled_parts_arrive(
      entries,
      links,
      names,
      after,
      start,
      parts[..parts.size - 1],
      earlier,
      most,
    )
  }
}

proof fn first_part_stays_empty(
  entries: [Entry],
  links: Landings,
  names: [Text],
  after: [Entry],
  start: Id,
  parts: [[u8]],
  named: [Id],
) {
  require is_renamed(entries, names, after), is_tree(after), parts.size > 0
  require retrace(entries, links, start, parts, named) is not none
  decreases parts.size
  claim (respelled(names, parts, named)[0] == "") == (parts[0] == "")

  if parts.size > 1 {
    earlier = if model.is_name(parts[parts.size - 1]) { named[..named.size - 1] } else { named }
    first_part_stays_empty(entries, links, names, after, start, parts[..parts.size - 1], earlier)
  }
}

// Whether `new_path` is `path` respelled, and `path` can be retraced to `place`.
spec fn is_rewritten(
  entries: [Entry],
  links: Landings,
  names: [Text],
  from: Id,
  path: [u8],
  new_path: [u8],
  place: Place,
) -> Bool {
  can_retrace(entries, links, from, path, place)
    and new_path.parts('/') == respelled(names, path.parts('/'), place.named)
}

proof fn rewritten_path_arrives(
  entries: [Entry],
  links: Landings,
  names: [Text],
  after: [Entry],
  from: Id,
  path: [u8],
  new_path: [u8],
  place: Place,
  most: Int,
) {
  require is_renamed(entries, names, after),
    is_tree(after),
    landings_hold(after, links, most),
    count_themselves(entries, links)
  require is_rewritten(entries, links, names, from, path, new_path, place), place.links <= most
  claim place.links >= 0
    and arrive(after, start_of(from, new_path), new_path.parts('/'), most) == place

  first_part_stays_empty(
    entries,
    links,
    names,
    after,
    start_of(from, path),
    path.parts('/'),
    place.named,
  )
  respelled_parts_arrive(
    entries,
    links,
    names,
    after,
    start_of(from, path),
    path.parts('/'),
    place.named,
    most,
  )
}

// Whether the link's target in `after` is one that's rewritten to lead to `landing`.
spec fn is_retargeted(
  entries: [Entry],
  links: Landings,
  names: [Text],
  after: [Entry],
  link: Id,
  landing: walk.Landing,
  place: Place,
) -> Bool {
  is_rewritten(
    entries,
    links,
    names,
    parent_of(entries, link),
    target_of(entries, link),
    target_of(after, link),
    place,
  )
    and landing.end == place.at
    and landing.links_followed == place.links + 1
}

spec fn are_retargeted(entries: [Entry], links: Landings, names: [Text], after: [Entry]) -> Bool {
  every link: Id {
    if is_link(entries, link) and landings_of(links, link).first() is some(landing) {
      any place: Place {
        is_retargeted(entries, links, names, after, link, landing, place)
      }
    }
  }
}

// By induction on the number of links that a landing takes.
proof fn all_landings_hold(
  entries: [Entry],
  links: Landings,
  names: [Text],
  after: [Entry],
  most: Int,
) {
  require is_renamed(entries, names, after), is_tree(after), count_themselves(entries, links)
  require are_retargeted(entries, links, names, after), most >= 0
  decreases most
  claim landings_hold(after, links, most)

  if most > 0 {
    all_landings_hold(entries, links, names, after, most - 1)
    prove every link: Id {
      every place: Place {
        if is_link(entries, link)
            and place.links < most
            and is_rewritten(
              entries,
              links,
              names,
              parent_of(entries, link),
              target_of(entries, link),
              target_of(after, link),
              place,
            ) {
          through(after, link, most)
            == Place { at: place.at, named: [link], links: place.links + 1 }
        }
      }
    } by {
      rewritten_path_arrives(
        entries,
        links,
        names,
        after,
        parent_of(entries, link),
        target_of(entries, link),
        target_of(after, link),
        place,
        most - 1,
      )
    }
  }
}

proof fn kept_names_need_no_edit(entries: [Entry], names: [Text], start: Id, parts: [[u8]]) {
  decreases parts.size
  claim if arrive(entries, start, parts, 40) is some(place) and every id in place.named {
    names.get(Int(id)) is some(name) and name == promises.old_name(entries, id)
  } {
    respelled(names, parts, place.named) == parts
  }

  if parts.size > 0 {
    kept_names_need_no_edit(entries, names, start, parts[..parts.size - 1])
  }
}

proof fn crossed_link_is_retargeted(
  tree: Tree,
  references: [Reference],
  resolver: Resolver,
  names: [Text],
  plan: Plan,
  link: Id,
  landing: walk.Landing,
) {
  spec entries = tree.entries
  spec after = carried_out(entries, plan)

  require resolver.is_for(entries),
    covers_all(tree, references, plan.findings),
    are_backed(tree, resolver, plan.findings)
  require has_true_verdicts(tree, plan.findings),
    every finding in plan.findings { is_respelled(names, finding) }
  require names.size == entries.size
  require every id: Id, entry in tree.entries {
    if is_linked_from_outside(entries, id) { names[Int(id)] == entry.name }
  }

  require is_link(entries, link), landings_of(resolver.mended, link).first() == landing

  claim any place: Place {
    is_retargeted(entries, resolver.mended, names, after, link, landing, place)
  }

  from = parent_of(entries, link)
  path = target_of(entries, link)
  resolve.which_links_are_crossed(resolver, entries, link)
  prove after[Int(link)] == promises.entry_after(entries, plan, link)
  if is_asset(entries, link) {
    prove plan.findings.any(finding => finding.reference.source == :link(link))
    if plan.findings.first_where(finding => finding.reference.source == :link(link))
        is some(finding) {
      prove finding.meant() == path and target_of(after, link) == finding.right_path
      prove finding.resolution.outcome is :works(_) | :mendable(_)
      if finding.resolution.outcome is :works(route) | :mendable(route) {
        prove is_retargeted(entries, resolver.mended, names, after, link, landing, place_of(route))
      }
    }
  } else if look_up(entries, from, path) is some(place) {
    named_entries_exist(entries, start_of(from, path), path.parts('/'))

    kept_names_need_no_edit(entries, names, start_of(from, path), path.parts('/'))
  }
}

proof fn named_entries_exist(entries: [Entry], start: Id, parts: [[u8]]) {
  decreases parts.size
  claim if arrive(entries, start, parts, 40) is some(place) {
    every id in place.named { Int(id) < entries.size }
  }

  if parts.size > 0 { named_entries_exist(entries, start, parts[..parts.size - 1]) }
}

// Whether a locked line only needs an edit if it's one that the plan would otherwise mend.
spec fn are_locked_lines_kept(findings: [Finding]) -> Bool {
  every finding in findings {
    if finding.reference.is_locked and finding.resolution.outcome is not :mendable(_) {
      finding.right_path == finding.reference.path
    }
  }
}

proof fn locked_lines_keep_their_paths(tree: Tree, names: [Text], findings: [Finding]) {
  require has_true_verdicts(tree, findings), names.size == tree.entries.size
  require every finding in findings {
    is_respelled(names, finding)
      and (finding.resolution.outcome is :works(_) | :mendable(_)
        or finding.right_path == finding.reference.path)
  }

  require every id: Id, entry in tree.entries {
    if is_in_working_locked_line(findings, id) { names[Int(id)] == entry.name }
  }

  claim are_locked_lines_kept(findings)

  prove every finding in findings {
    if finding.reference.is_locked and finding.resolution.outcome is :works(_) {
      finding.right_path == finding.reference.path
    }
  } by {
    path = finding.reference.path
    start = start_of(base_of(tree, finding.reference), path)
    named_entries_exist(tree.entries, start, path.parts('/'))
    kept_names_need_no_edit(tree.entries, names, start, path.parts('/'))
    parts_rejoin(path, path.parts('/'), "/")
    parts_rejoin(finding.right_path, finding.right_path.parts('/'), "/")
  }
}

proof fn carrying_out_keeps_routes(
  tree: Tree,
  references: [Reference],
  resolver: Resolver,
  names: [Text],
  plan: Plan,
) {
  spec entries = tree.entries
  spec after = carried_out(entries, plan)

  require resolver.is_for(entries),
    covers_all(tree, references, plan.findings),
    are_backed(tree, resolver, plan.findings)
  require has_true_verdicts(tree, plan.findings),
    every finding in plan.findings { is_respelled(names, finding) }
  require is_renamed(entries, names, after), is_tree(after)
  require every id: Id, entry in tree.entries {
    if is_linked_from_outside(entries, id) { names[Int(id)] == entry.name }
  }

  require are_locked_lines_kept(plan.findings)

  claim promises.only_respells(tree, plan)
  claim promises.keeps_what_works(tree, plan)
  claim promises.respects_locks(tree, plan)
  claim promises.mends_the_rest(tree, plan)

  links = resolver.mended
  prove every link: Id {
    if is_link(entries, link) and landings_of(links, link).first() is some(landing) {
      landing.links_followed >= 1
    }
  }

  prove every link: Id {
    if is_link(entries, link) and landings_of(links, link).first() is some(landing) {
      any place: Place {
        is_retargeted(entries, links, names, after, link, landing, place)
      }
    }
  } by {
    crossed_link_is_retargeted(
      tree,
      references,
      resolver,
      names,
      plan,
      link,
      landings_of(links, link)[0],
    )
  }

  all_landings_hold(entries, links, names, after, 40)
  prove every finding in plan.findings {
    if finding.resolution.outcome is :works(route) | :mendable(route) {
      look_up(after, base_of(tree, finding.reference), finding.right_path) == place_of(route)
    }
  } by {
    if finding.resolution.outcome is :works(route) | :mendable(route) {
      rewritten_path_arrives(
        entries,
        links,
        names,
        after,
        base_of(tree, finding.reference),
        finding.meant(),
        finding.right_path,
        place_of(route),
        40,
      )
    }
  }
}

proof fn caseless_letters_are_spared(entries: [Entry], plan: Plan) {
  require promises.only_changes_case(entries, plan)
  claim promises.spares_caseless_letters(entries, plan)

  prove every id: Id {
    keeps_caseless_letters(promises.old_name(entries, id), new_name(entries, plan.decisions, id))
  } by {
    same_key_keeps_caseless_letters(
      promises.old_name(entries, id),
      new_name(entries, plan.decisions, id),
    )
  }
}
