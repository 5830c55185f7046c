// Draws controllers, and writes them out in any of the ways that a description allows.
import random
import ./controller { Change, Mode, Task, max_ticks }
import ./model

// Returns modes whose numbers have up to twelve digits, and whose tasks may limit their delays.
pub fn scaled_modes(edit rng: random.Rng, scale: Int) -> List<Mode> {
  var modes = model.random_modes(edit rng, has_ties: rng.chance(0.5)), scaled = Map<Text, Task>()
  for edit mode in modes {
    for edit task in mode.tasks {
      task = copy scaled.get_or_insert(task.name, Task {
        name: "{task.name}{["", "_válvula", "_水門"][task.period % 3]}",
        priority: task.priority * scale / 100,
        period: task.period * scale,
        cost: task.cost * scale - rng.below(scale),
        deadline: task.deadline * scale,
        max_delay: if rng.chance(0.6) { max_ticks } else { rng.below(12 * scale) },
      })
    }
  }

  modes
}

// Writes the fields in any order, and may leave out those that have their default values.
fn task_words(edit rng: random.Rng, task: Task) -> Text {
  var fields: List<Text> = ["priority {task.priority}", "period {task.period}", "cost {task.cost}"]
  if task.deadline != task.period or rng.chance(0.3) { fields.push("deadline {task.deadline}") }
  if task.max_delay != max_ticks or rng.chance(0.3) { fields.push("max_delay {task.max_delay}") }
  rng.shuffle(edit fields)
  "task {task.name} {fields.join(" ")}"
}

// Writes a description with uneven spaces, comments that look like content, and either line ending.
pub fn describe(edit rng: random.Rng, modes: [Mode], listed: [Change]) -> Text {
  var tasks = model.tasks_of(modes)
  rng.shuffle(edit tasks)
  lines = tasks.map(task => task_words(edit rng, task))
    + modes.map(mode => "mode {mode.name} {mode.tasks.map(task => task.name).join(" ")}")
    + listed.map(change => "change {change.from.name} {change.to.name}")
  lines
    .map(line => {
      space = [" ", "\t", "   "][rng.below(3)]
      ending = ["\n", "\r\n", "\n\n", " # cost 1\n", " #\n# change mode0 mode1\n"][rng.below(5)]
      "{line.replace(" ", space)}{ending}"
    })
    .join("")
}

pub fn changes_between(modes: [Mode]) -> List<Change> {
  modes.flat_map(from => modes.filter(to => to != from).map(to => Change { from, to }))
}
