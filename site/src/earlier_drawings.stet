// The earlier drawings, newest first, and the rules by which they're kept.
import ./drawing { Drawing }
import ./snapshot { Snapshot }

const capacity = 8

pub type EarlierDrawings { pub readonly entries: List<Snapshot> = [] }
  claim @entries.size <= 8
  // No drawing is kept twice, even at another count of rest.
  claim every later in 0..@entries.size {
    every earlier in 0..later { @entries[earlier].drawing != @entries[later].drawing }
  }

pub fn EarlierDrawings.new() -> EarlierDrawings { EarlierDrawings {} }

spec fn EarlierDrawings.has_drawing(self, drawing: Drawing) -> Bool {
  any entry in @entries { entry.drawing == drawing }
}

spec fn EarlierDrawings.has_entry(self, entry: Snapshot) -> Bool {
  any other in @entries { identical(other, entry) }
}

// Puts a drawing at the top. `chosen` is the earlier one that takes its place in the tank, if any.
pub fn EarlierDrawings.keep(edit self, replaced: Snapshot, chosen: Drawing? = none) {
  spec before = old @entries
  spec is_crowded = before.size == 8 and not (old self).has_drawing(replaced.drawing)
  spec pushed_off = if is_crowded and before[7].drawing == chosen { 6 } else { 7 }

  // The others keep their order, and only a ninth pushes one off.
  claim every i in 0..before.size {
    if before[i].drawing == replaced.drawing or (is_crowded and i == pushed_off) {
      @entries == [replaced] + before[..i] + before[i + 1..]
    }
  }

  claim if before.size < 8 and not (old self).has_drawing(replaced.drawing) {
    @entries == [replaced] + before
  }

  // A drawing is lost only when there are eight, and never as it's being chosen.
  claim every entry in before {
    @has_drawing(entry.drawing) or (before.size == 8 and entry.drawing != chosen)
  }

  // Until there are eight, every other entry stays just as it was, with its count of rest.
  claim every entry in before {
    @has_entry(entry) or entry.drawing == replaced.drawing or @entries.size == 8
  }

  if @entries.find_where(entry => entry.drawing == replaced.drawing) is some(place) {
    @entries.remove(place)
  } else if @entries.size == capacity {
    last = capacity - 1
    @entries.remove(if @entries[last].drawing == chosen { last - 1 } else { last })
  }

  @entries.insert(0, replaced)
}

// Puts on top those of `unsaved` that aren't here. One that is keeps its place and its count.
pub fn EarlierDrawings.add_missing(edit self, unsaved: EarlierDrawings, chosen: Drawing?) {
  // An entry is lost or changed only if there end up being eight.
  claim every entry in old @entries { @has_entry(entry) or @entries.size == 8 }

  // Nothing else comes back.
  claim every entry in @entries { (old @entries).has(entry) or unsaved.entries.has(entry) }

  missing = unsaved.entries.filter(entry => @entries.all(it => it.drawing != entry.drawing))
  for newcomer in reverse missing {
    invariant every entry in old @entries { @has_entry(entry) or @entries.size == 8 }

    @keep(newcomer, chosen: chosen)
  }
}

// Each entry has a line to itself, so damage to one can't spoil another.
pub fn EarlierDrawings.encode(self) -> Text { @entries.map(entry => entry.encode()).join("\n") }

// Leaves out any line that isn't a drawing of `size` cells.
pub fn EarlierDrawings.decode(text: Str, size: Int) -> EarlierDrawings {
  claim every entry in result.entries { entry.drawing.microbes.size == size }

  var drawings = EarlierDrawings {}
  for line in reverse text.lines() {
    if Snapshot.decode(line, size) is some(entry) { drawings.keep(entry) }
  }

  drawings
}
