// Weighs renaming an entry against editing the references to it.
import system
import ./model { is_too_long }

const max_name_bytes = 255  // This is Linux's NAME_MAX.

// An entry's name, and what the references make of it.
pub data Name {
  current: Text,
  mentions: List<Text>,  // how it's spelled, each time that a reference names it
  is_pinned: Bool = false,
}

// Each mention that's spelled another way takes an edit, and so does a rename.
pub spec fn cost(name: Name, spelling: Str) -> Int {
  renames = if spelling == name.current { 0 } else { 1 }
  name.mentions.size - name.mentions.count(mention => mention == spelling) + renames
}

pub fn Name.edits(self, spelling: Str) -> Int {
  claim result == cost(self, spelling)

  @mentions.count(mention => mention != spelling) + if spelling == @current { 0 } else { 1 }
}

fn tally(mentions: [Text]) -> Map<Text, Int> {
  claim every spelling: Text {
    (result.get(spelling) else 0) == mentions.count(mention => mention == spelling)
  }

  claim every _, count in result { count > 0 }

  var counts = Map<Text, Int>()
  for mention in mentions { counts.increment(mention) }
  counts
}

// Some letters take more bytes in one case than in the other, so not every spelling of a name fits.
pub fn fits_on_disk(spelling: Str) -> Bool {
  claim result == not is_too_long(spelling)

  system.raw_name_bytes(spelling).size <= max_name_bytes
}

// Returns the spelling that needs the fewest edits, of the current one and any free one that fits.
pub fn Name.cheapest(self, taken: [Text]) -> Text {
  claim result == @current or (not taken.has(result) and cost(self, result) < cost(self, @current))
  claim result == @current or not is_too_long(result)
  claim every other: Text {
    taken.has(other) or is_too_long(other) or cost(self, result) <= cost(self, other)
  }

  counts = tally(@mentions)

  // A new spelling has to make up for the rename too.
  var best = @current, best_count = (counts.get(@current) else 0) + 1
  for spelling, count in counts {
    invariant cost(self, best) == @mentions.size + 1 - best_count
    invariant best == @current or (not taken.has(best) and cost(self, best) < cost(self, @current))
    invariant every other, times in counts {
      _rest.has(other) or taken.has(other) or is_too_long(other) or times <= best_count
    }

    if count > best_count and not taken.has(spelling) and fits_on_disk(spelling) {
      best = spelling
      best_count = count
    }
  }

  best
}

// Returns the commonest spelling other than the current one, if there's any.
pub fn Name.rival(self) -> Text? {
  claim match result {
    some(rival) => rival != @current
      and @mentions.has(rival)
      and every other: Text { other == @current or cost(self, rival) <= cost(self, other) }
    none => cost(self, @current) == 0
  }

  others = tally(@mentions).entry_list().filter(entry => entry.key != @current)
  prove every mention in @mentions { mention == @current or others.size > 0 } by {
    prove @mentions.count(each_mention => each_mention == mention) > 0
  }

  others.min_by(entry => -entry.value)?.key
}

// Whether twin number `at` has the spelling that it should, given those chosen before it.
pub spec fn is_best(twins: [Name], at: Int, earlier: [Text], spelling: Str) -> Bool {
  if not 0 <= at < twins.size { return false }
  name = twins[at]
  if name.is_pinned { return spelling == name.current }

  taken = twins.map(twin => twin.current) + earlier
  (spelling == name.current
      or (not taken.has(spelling)
        and not is_too_long(spelling)
        and cost(name, spelling) < cost(name, name.current)))
    and every other: Text {
      taken.has(other) or is_too_long(other) or cost(name, spelling) <= cost(name, other)
    }
}

// Chooses the spellings for all the entries of a folder that share a name, which is usually just
// one. If two want the same spelling, the earlier gets it. None takes a name that another has
// today, so the renames can't collide whatever their order.
pub fn choose(twins: [Name]) -> List<Text> {
  claim result.size == twins.size
  claim every at in 0..twins.size { is_best(twins, at, result[..at], result[at]) }

  // No rename lands on another entry.
  claim every at in 0..twins.size {
    every other in 0..twins.size {
      if other != at and result[at] != twins[at].current {
        result[at] != twins[other].current and result[at] != result[other]
      }
    }
  }

  var taken = twins.map(twin => twin.current), chosen = List<Text>()
  for done, name in twins {
    invariant chosen.size == done and taken == twins.map(twin => twin.current) + chosen

    // A later choice never spoils an earlier one.
    invariant every at in 0..done { is_best(twins, at, chosen[..at], chosen[at]) }

    spelling = if name.is_pinned { name.current } else { name.cheapest(taken) }
    taken.push(spelling)
    chosen.push(spelling)
  }

  chosen
}
