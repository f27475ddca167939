// Weighs renaming an entry against editing the references to it.
import system
import ./model { is_too_long }

const max_name_bytes = 255  // This is Linux's NAME_MAX.

// An entry's name, and what the references make of it.
pub data Name {
  current: Text,
  mentions: List<Text>,  // how it's spelled, each time that a reference names it
  is_pinned: Bool = false,
}

// Each mention that's spelled another way takes an edit, and so does a rename.
pub spec fn cost(name: Name, spelling: Str) -> Int {
  renames = if spelling == name.current { 0 } else { 1 }
  name.mentions.size - name.mentions.count(mention => mention == spelling) + renames
}

pub spec fn saving(name: Name, spelling: Str) -> Int {
  cost(name, name.current) - cost(name, spelling)
}

pub fn Name.edits(self, spelling: Str) -> Int {
  claim result == cost(self, spelling)

  @mentions.count(mention => mention != spelling) + if spelling == @current { 0 } else { 1 }
}

fn tally(mentions: [Text]) -> Map<Text, Int> {
  claim every spelling: Text {
    (result.get(spelling) else 0) == mentions.count(mention => mention == spelling)
  }

  claim every _, count in result { count > 0 }

  var counts = Map<Text, Int>()
  for mention in mentions { counts.increment(mention) }
  counts
}

// Some letters take more bytes in one case than in the other, so not every spelling of a name fits.
pub fn fits_on_disk(spelling: Str) -> Bool {
  claim result == not is_too_long(spelling)

  system.raw_name_bytes(spelling).size <= max_name_bytes
}

// Returns the commonest spelling other than the current one, if there's any.
pub fn Name.rival(self) -> Text? {
  claim match result {
    some(rival) => rival != @current
      and @mentions.has(rival)
      and every other: Text { other == @current or cost(self, rival) <= cost(self, other) }
    none => cost(self, @current) == 0
  }

  others = tally(@mentions).entry_list().filter(entry => entry.key != @current)
  prove every mention in @mentions { mention == @current or others.size > 0 } by {
    prove @mentions.count(each_mention => each_mention == mention) > 0
  }

  others.min_by(entry => -entry.value)?.key
}

// Whether a rename to this spelling would be allowed and save edits, if it weren't for twins.
pub spec fn wants(name: Name, spelling: Str) -> Bool {
  not name.is_pinned and not is_too_long(spelling) and saving(name, spelling) > 0
}

// A spelling that a twin wants, and the edits that it would save.
data Bid { twin: Int, spelling: Text, saving: Int }

spec fn is_bid(twins: [Name], bid: Bid) -> Bool {
  0 <= bid.twin < twins.size
    and wants(twins[bid.twin], bid.spelling)
    and bid.saving == saving(twins[bid.twin], bid.spelling)
}

fn Name.bids(self, twin: Int) -> List<Bid> {
  claim every bid in result {
    bid.twin == twin and wants(self, bid.spelling) and bid.saving == saving(self, bid.spelling)
  }

  claim every spelling: Text {
    if wants(self, spelling) {
      any bid in result { bid.spelling == spelling }
    }
  }

  if @is_pinned { return [] }
  counts = tally(@mentions)

  // A new spelling has to make up for the rename too.
  to_beat = (counts.get(@current) else 0) + 1
  var bids = List<Bid>()
  for spelling, count in counts {
    if count > to_beat and fits_on_disk(spelling) {
      bids.push(Bid { twin, spelling, saving: count - to_beat })
    }
  }

  bids
}

// Returns the bids that save the most first. A tie goes to the earlier twin, and then to the
// spelling that was met first.
fn ranked_bids(twins: [Name]) -> List<Bid> {
  claim every bid in result { is_bid(twins, bid) }
  claim every at, name in twins {
    every spelling: Text {
      if wants(name, spelling) {
        any bid in result { bid.twin == at and bid.spelling == spelling }
      }
    }
  }

  claim every later in 0..result.size {
    every earlier in 0..later { result[earlier].saving >= result[later].saving }
  }

  var bids = List<Bid>()
  for at, name in twins { bids.append(name.bids(at)) }
  bids.sort_by(bid => -bid.saving)
  bids
}

// Whether twin number `at` keeps its name, or gets one that it wants and no other has or gets.
pub spec fn is_allowed_choice(twins: [Name], chosen: [Text], at: Int) -> Bool {
  if not 0 <= at < twins.size or chosen.size != twins.size { return false }
  chosen[at] == twins[at].current
    or (wants(twins[at], chosen[at]) and every other in 0..twins.size {
      other == at or (chosen[at] != twins[other].current and chosen[at] != chosen[other])
    })
}

// Whether twin number `at` does as well as it would by `spelling`, or else another has that today,
// or gets it and saves at least as much by it.
pub spec fn is_treated_fairly(twins: [Name], chosen: [Text], at: Int, spelling: Str) -> Bool {
  if not 0 <= at < twins.size or chosen.size != twins.size { return false }
  missed = saving(twins[at], spelling)
  saving(twins[at], chosen[at]) >= missed or any other, twin in twins {
    twin.current == spelling or (chosen[other] == spelling and saving(twin, spelling) >= missed)
  }
}

// Chooses the spellings for all the entries of a folder that share a name, which is usually just
// one. None takes a name that another has today, so the renames can't collide whatever their order.
pub fn choose(twins: [Name]) -> List<Text> {
  claim result.size == twins.size
  claim every at in 0..twins.size { is_allowed_choice(twins, result, at) }
  claim every at, name in twins {
    every spelling: Text {
      if wants(name, spelling) { is_treated_fairly(twins, result, at, spelling) }
    }
  }

  var chosen = twins.map(twin => twin.current), taken = Set.of(chosen)
  bids = ranked_bids(twins)
  for done, bid in bids {
    invariant chosen.size == twins.size
      and every at in 0..twins.size { is_allowed_choice(twins, chosen, at) }
    invariant every spelling: Text {
      taken.has(spelling)
        == any at, twin in twins { twin.current == spelling or chosen[at] == spelling }
    }

    // What a twin has won saves at least as much as any bid that's left.
    invariant every at, twin in twins {
      chosen[at] == twin.current
        or every later in done..bids.size { saving(twin, chosen[at]) >= bids[later].saving }
    }

    invariant every past in bids[..done] {
      is_treated_fairly(twins, chosen, past.twin, past.spelling)
    }

    if chosen[bid.twin] == twins[bid.twin].current and not taken.has(bid.spelling) {
      chosen[bid.twin] = bid.spelling
      taken.add(bid.spelling)
    }
  }

  chosen
}
