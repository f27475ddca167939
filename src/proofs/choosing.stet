// Why each entry gets its best spelling, given how the references spell it.
part of plan

spec fn are_names_of(entries: [Entry], names: [Name]) -> Bool {
  names.size == entries.size and every at, name in names { name.current == entries[at].name }
}

// Whether a twin of `id` has this spelling today, or gets it.
spec fn is_taken(entries: [Entry], chosen: [Text], id: Id, spelling: [u8]) -> Bool {
  any twin: Id {
    are_twins(entries, id, twin)
      and (entries[Int(twin)].name == spelling
        or chosen.get(Int(twin)) is some(name) and name == spelling)
  }
}

spec fn is_well_chosen(entries: [Entry], names: [Name], chosen: [Text], id: Id) -> Bool {
  name = names.get(Int(id)) else return false
  now = chosen.get(Int(id)) else return false
  if name.is_pinned { return now == name.current }
  (now == name.current
      or (cost(name, now) < cost(name, name.current) and not is_taken(entries, chosen, id, now)))
    and every other: Text {
      cost(name, now) <= cost(name, other) or is_taken(entries, chosen, id, other)
    }
}

spec fn has_namesake_before(entries: [Entry], id: Id, end: Int) -> Bool {
  Int(id) < end or any twin: Id { Int(twin) < end and are_twins(entries, id, twin) }
}

// Whether `ids` has `first` and each of its twins, once.
spec fn are_namesakes(entries: [Entry], first: Id, ids: [Id]) -> Bool {
  (every id: Id {
    ids.has(id) == (id == first or are_twins(entries, first, id))
  })
    and every later in 0..ids.size {
      every earlier in 0..later { ids[earlier] != ids[later] }
    }
}

proof fn twin_is_well_chosen(
  entries: [Entry],
  names: [Name],
  chosen: [Text],
  first: Id,
  twins: [Id],
  weighed: [Name],
  spellings: [Text],
  at: Int,
) {
  require is_tree(entries),
    are_names_of(entries, names),
    is_asset(entries, first),
    are_namesakes(entries, first, twins)
  require chosen.size == entries.size,
    0 <= at < twins.size,
    weighed.size == twins.size,
    spellings.size == twins.size
  require every n, twin in twins {
    names.get(Int(twin)) == weighed[n] and chosen.get(Int(twin)) == spellings[n]
  }

  require spelling.is_best(weighed, at, spellings[..at], spellings[at])
  require every other in 0..twins.size {
    if other != at and spellings[at] != weighed[at].current {
      spellings[at] != weighed[other].current and spellings[at] != spellings[other]
    }
  }

  claim is_well_chosen(entries, names, chosen, twins[at])

  id = twins[at]
  prove twins.has(id)
  prove every n, twin in twins { n == at or are_twins(entries, id, twin) } by {
    prove twins.has(twin)
  }

  prove every twin: Id {
    if are_twins(entries, id, twin) { twins.has(twin) }
  }

  prove spellings[at] == weighed[at].current or not is_taken(entries, chosen, id, spellings[at])
  prove every n in 0..twins.size {
    n == at
      or (is_taken(entries, chosen, id, weighed[n].current)
        and is_taken(entries, chosen, id, spellings[n]))
  }
}

spec fn is_decision(
  entries: [Entry],
  names: [Name],
  chosen: [Text],
  held: Set<Id>,
  decision: Decision,
) -> Bool {
  name = names.get(Int(decision.entry)) else return false
  now = chosen.get(Int(decision.entry)) else return false
  is_asset(entries, decision.entry)
    and decision.rival != name.current
    and now == (if decision.is_renamed { decision.rival } else { name.current })
    and decision.is_linked_from_outside == held.has(decision.entry)
    and decision.edits_to_keep == cost(name, name.current)
    and decision.edits_to_rename == cost(name, decision.rival)
    and (decision.is_renamed or every other: Text {
      other == name.current or decision.edits_to_rename <= cost(name, other)
    })
}

// Whether these are the decisions about the entries from number `first` on, last entry first.
spec fn are_decisions(
  entries: [Entry],
  names: [Name],
  chosen: [Text],
  held: Set<Id>,
  first: Int,
  decisions: [Decision],
) -> Bool {
  (every decision in decisions {
    Int(decision.entry) >= first and is_decision(entries, names, chosen, held, decision)
  })
    and (every later in 0..decisions.size {
      every earlier in 0..later { decisions[earlier].entry > decisions[later].entry }
    })
    and every id: Id {
      if Int(id) >= first
          and is_asset(entries, id)
          and names.get(Int(id)) is some(name)
          and (chosen.get(Int(id)) != name.current or cost(name, name.current) > 0) {
        any decision in decisions { decision.entry == id }
      }
    }
}
