import ./lives/first
import ./lives/fourth
import ./lives/second
import ./lives/third
import ./scenes { Script }

// One for each generation, from the founder on.
pub const scripts: List<Script> = [first.script, second.script, third.script, fourth.script]

test "every life meets each theme with children in the house, and may choose either way" {
  script = scripts[each(0..scripts.size)]
  expect Set.of(script.household.map(scene => scene.choices[0].way.theme)).size == 4
  for scene in [script.youth] + script.household.map(scene => scene) {
    expect scene.choices[1].way == scene.choices[0].way.opposite()
  }
}
