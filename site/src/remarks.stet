// What the page says about a drawing.
import ./beacon { most_beacons }
import ./survey { Survey }
import ./tank { Tank }

pub const welcome =
  "Drag to paint microbes, and tap to spark them. Close a loop and it keeps its light."

pub const empty_tank = "The tank is empty. Try a circle, and then some branches growing out of it."

pub const tapped =
  "A rested microbe flashes at a tap. Its light splits at forks, and cancels where it meets more."

pub const linked = "This drawing came in a link. If you change it, your own is kept under Scenes."
pub const earlier = "This is one of your earlier drawings, with the count of rest that it had."
pub const missed = "Nothing lives there yet. Drag to paint some microbes."

pub const beacon_tapped =
  "A beacon taps itself on its beat, and the page starts no pulses in its colony."

pub const beacon_missed =
  "There's no microbe there to make a beacon of. Paint a line, and tap on it."

pub const beacon_removed = "Without a beacon, a colony's loops and patches can be seeded again."

pub const too_many_beacons =
  "The tank holds {most_beacons} beacons, and that tap would make more, so it placed none."

pub fn on_rest(recovery: Int) -> Text {
  "With its flash, a microbe now takes {recovery} steps to recover. A loop has to take longer."
}

// What a stroke has brought about, going by the surveys from before and after it.
pub fn on_stroke(before: Survey, after: Survey, recovery: Int, is_erasing: Bool) -> Text {
  if after.patches.size > before.patches.size { return "That patch is broad enough for a spiral." }
  if after.loops.size > before.loops.size + 1 {
    return "That makes {after.loops.size - before.loops.size} more loops that can keep a pulse."
  }

  if after.loops.size > before.loops.size {
    if after.loops.first_where(site => not before.loops.any(it => it.center == site.center))
        is some(site) {
      return "That loop takes {site.steps()} steps and a microbe recovers in {recovery}, so it can keep a pulse."
    }
  }

  if after.short_loops.size > before.short_loops.size {
    if after.short_loops.first_where(it => not before.short_loops.has(it)) is some(short) {
      return "That loop takes only {short.steps} steps, and a microbe needs {recovery} to recover. Draw it larger, or shorten the rest."
    }
  }

  if is_erasing {
    return "Light never jumps a gap. Paint over it to join the ends again."
  }

  "Tap a line to send light along it, or close it into a loop."
}

// The figures under the tank, such as "2 of 3 loops circling". Those that are zero are left out.
pub fn census(survey: Survey, tank: Tank) -> List<Text> {
  var figures = List<Text>()
  loops = survey.loops.size.with_noun("loop", "loops")
  circling = survey.loops.count(site => site.has_pulse(tank))
  if circling < survey.loops.size {
    figures.push("{circling} of {loops} circling")
  } else if circling > 0 {
    figures.push("{loops} circling")
  }

  if not survey.short_loops.is_empty() { figures.push("{survey.short_loops.size} too short") }
  if not survey.patches.is_empty() {
    figures.push(survey.patches.size.with_noun("broad patch", "broad patches"))
  }

  if not tank.beacons.is_empty() {
    figures.push(tank.beacons.size.with_noun("beacon", "beacons"))
  }

  figures
}
