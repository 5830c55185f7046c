// What it means for a task, a mode or a change to be as it was written. Nothing here is built.
part of description

// If the line's first # has words before it, it stands alone, with a gap on each side.
spec fn has_no_stray_hash(line: [u8]) -> Bool {
  every at in 0..line.size {
    if line[at] == '#' and not line[..at].has('#') {
      (every i in 0..at { is_gap(line, i) }) or (is_gap(line, at - 1) and is_gap(line, at + 1))
    }
  }
}

spec fn is_gap(line: [u8], at: Int) -> Bool { not 0 <= at < line.size or line[at] is ' ' | '\t' }

// Among these pairs of words, `key` is followed by this number, or else it isn't there at all.
spec fn gives(words: [Str], key: Str, value: Int?) -> Bool {
  if value is none {
    return every at in 0..words.size by 2 { words[at] != key }
  }

  any at in 0..words.size - 1 by 2 { words[at] == key and parsed_int(words[at + 1]) == value }
}

spec fn has_numbers(task: Task, words: [Str]) -> Bool {
  gives(words, "priority", task.priority)
    and gives(words, "period", task.period)
    and gives(words, "cost", task.cost)
    and (gives(words, "deadline", task.deadline)
      or (gives(words, "deadline", none) and task.deadline == task.period))
    and (gives(words, "max_delay", task.max_delay)
      or (gives(words, "max_delay", none) and task.max_delay == max_ticks))
}

spec fn declares(words: [Str], kind: Str, name: Str) -> Bool {
  words.size >= 2 and words[0] == kind and words[1] == name
}

spec fn is_task_in(lines: [List<Str>], task: Task) -> Bool {
  any words in lines {
    declares(words, "task", task.name) and has_numbers(task, words[2..])
  }
}

spec fn lists_tasks(words: [Str], mode: Mode) -> Bool {
  declares(words, "mode", mode.name)
    and words.size == 2 + mode.tasks.size
    and every i, task in mode.tasks { words[2 + i] == task.name }
}

spec fn is_mode_in(lines: [List<Str>], mode: Mode) -> Bool {
  (any words in lines { lists_tasks(words, mode) })
    and every task in mode.tasks { is_task_in(lines, task) }
}

spec fn has_change(changes: [Change], from: Str, to: Str) -> Bool {
  any change in changes { change.from.name == from and change.to.name == to }
}

spec fn is_change_line(words: [Str]) -> Bool { words.size == 3 and words[0] == "change" }

spec fn is_trip_line(words: [Str]) -> Bool { words.size >= 1 and words[0] == "trip" }

spec fn is_timer_line(words: [Str]) -> Bool { words.size >= 1 and words[0] == "timer" }

spec fn is_mode_line(words: [Str]) -> Bool { words.size >= 2 and words[0] == "mode" }

spec fn is_task_line(words: [Str]) -> Bool { words.size >= 2 and words[0] == "task" }

spec fn is_in_a_mode(lines: [List<Str>], task_name: Str) -> Bool {
  any words in lines { is_mode_line(words) and words[2..].has(task_name) }
}

spec fn has_every_task_in_a_mode(lines: [List<Str>]) -> Bool {
  every words in lines {
    if is_task_line(words) { is_in_a_mode(lines, words[1]) }
  }
}

spec fn lists_no_change(lines: [List<Str>]) -> Bool {
  every words in lines { not is_change_line(words) }
}

spec fn has_listed_changes(changes: [Change], lines: [List<Str>]) -> Bool {
  every words in lines {
    if is_change_line(words) { has_change(changes, words[1], words[2]) }
  }
}

spec fn has_every_change(changes: [Change], lines: [List<Str>]) -> Bool {
  every from in lines {
    every to in lines {
      if is_mode_line(from) and is_mode_line(to) and from[1] != to[1] {
        has_change(changes, from[1], to[1])
      }
    }
  }
}

spec fn has_every_change_to(changes: [Change], lines: [List<Str>], to: Str) -> Bool {
  every from in lines {
    if is_mode_line(from) and from[1] != to { has_change(changes, from[1], to) }
  }
}

// Either there's no trip and no line for one, or just one line gives it, with no word to spare.
spec fn is_trip_of(lines: [List<Str>], trip: Mode?) -> Bool {
  lines.count(words => is_trip_line(words)) == Int(trip is not none) and every words in lines {
    if is_trip_line(words) {
      trip is some(mode) and words.size == 2 and words[1] == mode.name
    }
  }
}

// The same goes for the timer's step.
spec fn is_timer_of(lines: [List<Str>], timer: PositiveTicks?) -> Bool {
  lines.count(words => is_timer_line(words)) == Int(timer is not none) and every words in lines {
    if is_timer_line(words) { gives_timer(words, timer) }
  }
}

spec fn gives_timer(words: [Str], timer: PositiveTicks?) -> Bool {
  timer is some(step) and words.size == 2 and parsed_int(words[1]) == step
}

// All that has been declared is written in these lines.
spec fn Declared.is_from(self, lines: [List<Str>]) -> Bool {
  (every name, task in @tasks { task.name == name and is_task_in(lines, task) })
    and (every name, mode in @modes { mode.name == name and is_mode_in(lines, mode) })
    and (if @trip is some(stop) { is_mode_in(lines, stop) })
    and every names, change in @changes {
      names.0 == change.from.name
        and names.1 == change.to.name
        and is_mode_in(lines, change.from)
        and is_mode_in(lines, change.to)
    }
}

// Each mode and each change in these lines has been declared.
spec fn Declared.covers(self, lines: [List<Str>]) -> Bool {
  every words in lines { @has_line(words) }
}

spec fn Declared.has_line(self, words: [Str]) -> Bool {
  (not is_mode_line(words) or @modes.has(words[1]))
    and (not is_change_line(words) or @changes.has((words[1], words[2])))
}
