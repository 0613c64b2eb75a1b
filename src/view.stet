// What the screen shows, and what each key does.
import extra/term_ui as ui
import ./population { Population }
import ./variable { Variable }

pub fn show(population: Population) {
  ui.scroll(
    "groups",
    () => for variable in Variable.all {
      for group in population.groups.of(variable) {
        ui.label("{variable.title} {group.name}: {group.people.with_commas()}")
      }
    },
  )

  if ui.is_pressed(:char('q'), help: "quit") { ui.quit() }
  ui.key_help()
}
