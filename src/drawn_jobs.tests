// Jobs that take whatever steps a test draws, on four files of the simulated machine.
import ./simulated { Machine }
import ./trace { Offset }

pub type FileIndex = Int where 0 <= it < 4

pub type DrawnStep =
  | advance(FileIndex, u16)
  | retreat(FileIndex, u16)
  | seek(FileIndex, Offset)
  | jump(FileIndex, u16)
  | resize(FileIndex, Offset)
  | close(FileIndex)

pub fn take_step(edit machine: Machine, step: DrawnStep) {
  match step {
    :advance(file, bytes) => machine.seek(file, machine.offset(file).checked_add(bytes) else 0)
    :retreat(file, bytes) =>
      machine.seek(file, Offset.of(machine.offset(file) - bytes) else (1 << 30))
    :seek(file, offset) => machine.seek(file, offset)
    :jump(file, bytes) => machine.seek(file, bytes * machine.rng.below(1000))
    :resize(file, size) => machine.resize(file, size)
    :close(file) => machine.close(file)
  }
}

pub fn repeat_steps(edit machine: Machine, steps: [DrawnStep], times: Int) {
  for name in ["a", "b", "a"] { _ = machine.open(name, 1 << 40) }
  _ = machine.create("c")
  machine.interval = 3
  for _ in 0..times {
    for step in steps { take_step(edit machine, step) }
  }
}

// Three of this one's files are parts, of which it only has one open at a time.
pub fn repeat_steps_on_parts(edit machine: Machine, steps: [DrawnStep], times: Int) {
  parts = [0, 1, 2].map(at => machine.open("part.{at}", 1 << 40))
  _ = machine.create("c")
  machine.interval = 3
  for part in parts { machine.hide(part) }
  for _ in 0..times {
    for step in steps {
      if step is :advance(file, _) | :retreat(file, _) | :seek(file, _) | :jump(file, _) {
        for part in parts {
          if file < parts.size and part != file { machine.hide(part) }
        }
      }

      take_step(edit machine, step)
    }
  }
}
