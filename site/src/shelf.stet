// The list of earlier drawings, newest first.
import ./drawing { Drawing }
import ./snapshot { Snapshot }

const capacity = 8

pub type Shelf { pub readonly entries: List<Snapshot> = [] }
  claim @entries.size <= 8
  // No drawing is listed twice, even at another count of rest.
  claim every later in 0..@entries.size {
    every earlier in 0..later { @entries[earlier].drawing != @entries[later].drawing }
  }

pub fn Shelf.new() -> Shelf { Shelf {} }

spec fn Shelf.lists(self, drawing: Drawing) -> Bool {
  any entry in @entries { entry.drawing == drawing }
}

spec fn Shelf.holds(self, entry: Snapshot) -> Bool {
  any other in @entries { identical(other, entry) }
}

// Puts a drawing at the top. `chosen` is the listed one that takes its place in the tank, if any.
pub fn Shelf.keep(edit self, replaced: Snapshot, chosen: Drawing? = none) {
  spec before = old @entries
  spec is_crowded = before.size == 8 and not (old self).lists(replaced.drawing)
  spec pushed_off = if is_crowded and before[7].drawing == chosen { 6 } else { 7 }

  // The others keep their order, and only a ninth pushes one off.
  claim every i in 0..before.size {
    if before[i].drawing == replaced.drawing or (is_crowded and i == pushed_off) {
      @entries == [replaced] + before[..i] + before[i + 1..]
    }
  }

  claim if before.size < 8 and not (old self).lists(replaced.drawing) {
    @entries == [replaced] + before
  }

  // A drawing is lost only from a full shelf, and never as it's being chosen.
  claim every entry in before {
    @lists(entry.drawing) or (before.size == 8 and entry.drawing != chosen)
  }

  // Until it's full, every other entry stays just as it was, with its count of rest.
  claim every entry in before {
    @holds(entry) or entry.drawing == replaced.drawing or @entries.size == 8
  }

  if @entries.find_where(entry => entry.drawing == replaced.drawing) is some(place) {
    @entries.remove(place)
  } else if @entries.size == capacity {
    last = capacity - 1
    @entries.remove(if @entries[last].drawing == chosen { last - 1 } else { last })
  }

  @entries.insert(0, replaced)
}

// Puts on top those of `unlisted` that aren't here. One that is keeps its place and its count.
pub fn Shelf.add_missing(edit self, unlisted: Shelf, chosen: Drawing?) {
  // An entry is lost or changed only if the shelf ends up full.
  claim every entry in old @entries { @holds(entry) or @entries.size == 8 }

  // Nothing else comes back.
  claim every entry in @entries { (old @entries).has(entry) or unlisted.entries.has(entry) }

  missing = unlisted.entries.filter(entry => @entries.all(it => it.drawing != entry.drawing))
  for newcomer in reverse missing {
    invariant every entry in old @entries { @holds(entry) or @entries.size == 8 }

    @keep(newcomer, chosen: chosen)
  }
}

// Each entry has a line to itself, so damage to one can't spoil another.
pub fn Shelf.encode(self) -> Text { @entries.map(entry => entry.encode()).join("\n") }

// Leaves out any line that isn't a drawing of `size` cells.
pub fn Shelf.decode(text: Str, size: Int) -> Shelf {
  claim every entry in result.entries { entry.drawing.microbes.size == size }

  var shelf = Shelf {}
  for line in reverse text.lines() {
    if Snapshot.decode(line, size) is some(entry) { shelf.keep(entry) }
  }

  shelf
}
