// Why each entry gets its best spelling, given how the references spell it.
part of plan

spec fn are_names_of(entries: [Entry], names: [Name]) -> Bool {
  names.size == entries.size and every at, name in names { name.current == entries[at].name }
}

spec fn other_mentions(name: Name, spelling: [u8]) -> Int {
  name.mentions.count(mention => mention != spelling)
}

spec fn has_every_mention(findings: [Finding], names: [Name]) -> Bool {
  every id: Id {
    if names.get(Int(id)) is some(name) {
      every spelling: Text {
        other_mentions(name, spelling) == reference_edits(findings, id, spelling)
      }
    }
  }
}

// Whether `after` is `before` with the mentions in one more reference.
spec fn adds_mentions(before: [Name], written: [[u8]], named: [Id], after: [Name]) -> Bool {
  after.size == before.size and every id: Id {
    if before.get(Int(id)) is some(was) {
      now = after[Int(id)]
      now.current == was.current and now.is_pinned == was.is_pinned and every spelling: Text {
        other_mentions(now, spelling)
          == other_mentions(was, spelling) + misspellings(written, named, id, spelling)
      }
    }
  }
}

// Whether a twin of `id` has this spelling today, or gets it.
spec fn is_taken(entries: [Entry], chosen: [Text], id: Id, spelling: [u8]) -> Bool {
  any twin: Id {
    are_twins(entries, id, twin)
      and (entries[Int(twin)].name == spelling
        or chosen.get(Int(twin)) is some(name) and name == spelling)
  }
}

// Whether a twin of `id` has this spelling today, or gets it and saves at least as much by it.
spec fn is_lost(entries: [Entry], names: [Name], chosen: [Text], id: Id, spelling: Str) -> Bool {
  name = names.get(Int(id)) else return false
  any twin: Id {
    are_twins(entries, id, twin)
      and (entries[Int(twin)].name == spelling
        or (chosen.get(Int(twin)) == spelling
          and names.get(Int(twin)) is some(winner)
          and saving(winner, spelling) >= saving(name, spelling)))
  }
}

spec fn is_well_chosen(entries: [Entry], names: [Name], chosen: [Text], id: Id) -> Bool {
  name = names.get(Int(id)) else return false
  now = chosen.get(Int(id)) else return false
  if name.is_pinned { return now == name.current }
  (now == name.current
      or (cost(name, now) < cost(name, name.current)
        and not is_taken(entries, chosen, id, now)
        and not model.is_too_long(now)))
    and every other: Text {
      cost(name, now) <= cost(name, other)
        or is_lost(entries, names, chosen, id, other)
        or model.is_too_long(other)
    }
}

spec fn has_namesake_before(entries: [Entry], id: Id, end: Int) -> Bool {
  Int(id) < end or any twin: Id { Int(twin) < end and are_twins(entries, id, twin) }
}

// Whether `ids` has `first` and each of its twins, once.
spec fn are_namesakes(entries: [Entry], first: Id, ids: [Id]) -> Bool {
  (every id: Id {
    ids.has(id) == (id == first or are_twins(entries, first, id))
  })
    and every later in 0..ids.size {
      every earlier in 0..later { ids[earlier] != ids[later] }
    }
}

proof fn twin_is_well_chosen(
  entries: [Entry],
  names: [Name],
  chosen: [Text],
  first: Id,
  twins: [Id],
  weighed: [Name],
  spellings: [Text],
  at: Int,
) {
  require is_tree(entries),
    are_names_of(entries, names),
    is_asset(entries, first),
    are_namesakes(entries, first, twins)
  require chosen.size == entries.size,
    0 <= at < twins.size,
    weighed.size == twins.size,
    spellings.size == twins.size
  require every n, twin in twins {
    names.get(Int(twin)) == weighed[n] and chosen.get(Int(twin)) == spellings[n]
  }

  require spelling.is_allowed_choice(weighed, spellings, at)
  require every other: Text {
    if spelling.wants(weighed[at], other) {
      spelling.is_treated_fairly(weighed, spellings, at, other)
    }
  }

  claim is_well_chosen(entries, names, chosen, twins[at])

  id = twins[at]
  prove every n, twin in twins { n == at or are_twins(entries, id, twin) }
}

spec fn is_decision(
  entries: [Entry],
  names: [Name],
  chosen: [Text],
  held: Held,
  decision: Decision,
) -> Bool {
  name = names.get(Int(decision.entry)) else return false
  now = chosen.get(Int(decision.entry)) else return false
  is_asset(entries, decision.entry)
    and decision.rival != name.current
    and now == (if decision.is_renamed { decision.rival } else { name.current })
    and decision.is_linked_from_outside == held.by_outside_links.has(decision.entry)
    and decision.is_in_working_locked_line == held.by_locked_lines.has(decision.entry)
    and decision.edits_to_keep == cost(name, name.current)
    and decision.edits_to_rename == cost(name, decision.rival)
    and (decision.is_renamed or every other: Text {
      other == name.current or decision.edits_to_rename <= cost(name, other)
    })
}

// Whether these are the decisions about the entries from number `first` on, last entry first.
spec fn are_decisions(
  entries: [Entry],
  names: [Name],
  chosen: [Text],
  held: Held,
  first: Int,
  decisions: [Decision],
) -> Bool {
  (every decision in decisions {
    Int(decision.entry) >= first and is_decision(entries, names, chosen, held, decision)
  })
    and (every later in 0..decisions.size {
      every earlier in 0..later { decisions[earlier].entry > decisions[later].entry }
    })
    and every id: Id {
      if Int(id) >= first
          and is_asset(entries, id)
          and names.get(Int(id)) is some(name)
          and (chosen.get(Int(id)) != name.current or cost(name, name.current) > 0) {
        any decision in decisions { decision.entry == id }
      }
    }
}

// Whether every entry has the name that it should.
spec fn are_well_chosen(entries: [Entry], names: [Name], chosen: [Text]) -> Bool {
  chosen.size == entries.size and every id: Id {
    if entries.get(Int(id)) is some(entry) {
      if entry.is_asset {
        is_well_chosen(entries, names, chosen, id)
      } else {
        chosen[Int(id)] == entry.name
      }
    }
  }
}

proof fn renames_give_the_chosen_names(
  entries: [Entry],
  names: [Name],
  chosen: [Text],
  held: Held,
  decisions: [Decision],
) {
  require are_names_of(entries, names), are_well_chosen(entries, names, chosen)
  require are_decisions(entries, names, chosen, held, 0, decisions)
  claim every id: Id {
    new_name(entries, decisions, id) == (chosen.get(Int(id)) else "")
  }
}

proof fn choice_is_as_promised(
  entries: [Entry],
  names: [Name],
  chosen: [Text],
  held: Held,
  plan: Plan,
) {
  require are_names_of(entries, names), has_every_mention(plan.findings, names)
  require every id: Id {
    held.by_outside_links.has(id) == is_linked_from_outside(entries, id)
  }

  require every id: Id {
    held.by_locked_lines.has(id) == is_in_working_locked_line(plan.findings, id)
  }

  require every id: Id {
    if names.get(Int(id)) is some(name) {
      name.is_pinned == (held.has(id) or is_in_doubt(plan.findings, id))
    }
  }

  require are_well_chosen(entries, names, chosen),
    are_decisions(entries, names, chosen, held, 0, plan.decisions)
  claim promises.needs_fewest_edits(entries, plan)
  claim promises.reports_true_costs(entries, plan)
  claim promises.only_gives_names_that_fit(entries, plan)

  renames_give_the_chosen_names(entries, names, chosen, held, plan.decisions)
  prove every id: Id {
    if names.get(Int(id)) is some(name) {
      every spelling: Text {
        cost(name, spelling) == promises.edits(entries, plan.findings, id, spelling)
      }
    }
  }
}
