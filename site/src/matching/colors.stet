// Gives each named person a hue, so that their mentions can be followed from record to record.
import ../rules/records { Id }
import ./profile { Profiles }

// Neighbors in this list are far apart on the color wheel.
const hues = [85, 240, 350, 155, 300, 45, 200, 120, 270]

// People take the hues in turn, but pass over one that a namesake has, while any is left.
pub fn assign_hues(profiles: Profiles) -> Map<Id, Int> {
  var assigned = Map<Id, Int>(), taken = Map<Text, List<Int>>(), turn = 0
  for id, profile in profiles {
    name = profile.names.first() else continue
    edit used = taken.get_or_insert(name.given, [])
    if used.size == hues.size { used.clear() }
    while used.has(hues[turn % hues.size]) { turn += 1 }
    used.push(hues[turn % hues.size])
    assigned[id] = hues[turn % hues.size]
    turn += 1
  }

  assigned
}
