// What the screen shows, and what each key does.
import extra/term_ui as ui
import ./conflicts { Conflicts, Kind }

pub fn show(kinds: Conflicts) {
  for wanted: Kind, name in kinds.names {
    var others = List<Text>()
    for other: Kind, other_name in kinds.names {
      if kinds.has(wanted, other) { others.push(other_name) }
    }

    ui.text("{name} waits for: {others.join(", ")}")
  }

  if ui.is_pressed(:char('q')) { ui.quit() }
}
