import ./clock { second }
import ./samples

test "a scene opens on the worst pileup, and follows the viewport" {
  var scene = Scene(Timeline(samples.history_of(samples.pileup)))
  expect scene.view.cursor == 30 * second
  expect scene.rows.value.size == 4 and scene.culprits.value.size == 2
  scene.look(scene.view.jumped_to(10 * second).zoomed_in())
  expect scene.rows.value.size == 2 and scene.culprits.value.size == 1
}
