// What the screen shows, and what each key does.
import extra/term_ui as ui
import ./survey { Table }

pub fn show(survey: Table) {
  ui.panel("Too Few to Publish", height: :fill, () => {
    for row, name in survey.row_names { ui.label("{name}: {survey.row_total(row)}") }
  })

  if ui.is_pressed(:char('q'), help: "quit") { ui.quit() }
  ui.key_help()
}
