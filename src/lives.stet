import ./lives/first
import ./lives/fourth
import ./lives/second
import ./lives/third
import ./scenes { Script }
import ./ways { Way }

// One for each generation, from the founder on.
pub const scripts: List<Script> = [first.script, second.script, third.script, fourth.script]

test "every life meets each theme with children in the house, and may choose either way" {
  script = scripts[each(0..scripts.size)]
  expect Set.of(script.household.map(scene => scene.choices[0].way.theme)).size == 4
  for scene in [script.youth] + script.household.map(scene => scene) {
    expect scene.choices[1].way == scene.choices[0].way.opposite()
  }
}

// The founder's sibling has no traits to act on.
test "every later life has an anecdote of each way for each of two siblings" {
  script = scripts[each(1..scripts.size)]
  way = each(Way.all)
  expect script.anecdotes.count(anecdote => anecdote.way == way) == 2
}

test "no anecdote repeats another, and each is a deed and one sentence of its result" {
  anecdotes = scripts.flat_map(script => script.anecdotes)
  results = anecdotes.flat_map(anecdote => [anecdote.went_well, anecdote.went_badly])
  deeds = anecdotes.map(anecdote => anecdote.deed)
  expect Set.of(deeds + results).size == 3 * anecdotes.size
  expect deeds.all(deed => not deed.contains("."))
  expect results.all(result => result.count(".") == 1 and result.ends_with("."))
  expect (deeds + results).all(text => not scenes.first_person.fill(text).contains("<"))
}

// A life keeps one estrangement, and the news of it would give away a result that came late.
test "each life after the first has one quarrel with a sibling, where pride fails at once" {
  generation = each(0..scripts.size)
  script = scripts[generation]
  all_scenes = [script.youth] + script.household.map(scene => scene)
  expect all_scenes.count(scene => scene.can_estrange) == min(generation, 1)
  for scene in all_scenes {
    expect scene.can_estrange == (generation > 0 and scene.setup.contains("<sibling>"))
    if scene.can_estrange {
      expect scene.choices.any(choice => choice.way == :pride and choice.ends_badly.late is none)
    }
  }
}
