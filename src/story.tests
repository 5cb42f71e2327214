import ./jobs
import ./simulated
import ./simulated_accounts { story_of }

test "a merge" {
  expect story_of(machine => jobs.merge(edit machine)) == [
    "Probably a merge or a match of 2 sorted files: `a` (80-byte records) and `b` (80-byte "
      + "records) are scanned side by side. Offsets can't show that they're sorted, so they may "
      + "just be paired by position.",
    "`out` (80-byte records) is written as the job reads `a` and `b`.",
  ]
}

test "a concatenation isn't called a merge, though both inputs go with the output" {
  expect story_of(machine => jobs.concatenate(edit machine)) == [
    "`a` (80-byte records) is read first, and then `b` (80-byte records).",
    "`out` (80-byte records) is written as the job reads `a` and `b`.",
  ]
}

test "a lookup for every order" {
  expect story_of(machine => jobs.lookups(edit machine)) == [
    "Probably a lookup in `customers` (100-byte records) for every record of `orders` (80-byte "
      + "records), as far as samples can tell.",
  ]
}

test "a nested loop" {
  expect story_of(machine => jobs.nested_loop(edit machine)) == [
    "Probably a nested loop: `prices` (40-byte records) is gone through again for every record "
      + "of `orders` (80-byte records).",
  ]
}

test "a pass for each batch of orders isn't one for every order" {
  expect story_of(machine => jobs.batched_loop(edit machine, largest_batch: 6)) == [
    "Probably a nested loop: `prices` (40-byte records) is gone through again whenever the job "
      + "reads on in `orders` (80-byte records), which may be by several records at a time.",
  ]
}

type Batch = Int where 1 <= it <= 8

test "a pass is for every record just if the job takes one at a time, in every run" (
  fitting_batch: Batch,
  withheld_batch: Batch,
  reads_blocks: Bool,
) {
  story = story_of(machine => {
    batch = if machine.run_number == 3 { withheld_batch } else { fitting_batch }
    jobs.batched_loop(edit machine, batch, order_size: if reads_blocks { 4096 } else { 80 })
  })

  expect story.size == 1 and story[0].starts_with("Probably a nested loop")
  expect story[0].contains("every record")
    == (fitting_batch == 1 and withheld_batch == 1 and not reads_blocks)
}

// How many passes a run makes before, during and after its scan of another file.
type FewPasses = Int where 0 <= it <= 2
type SomePasses = Int where 1 <= it <= 4
data Passes { before: FewPasses, during: SomePasses, after: FewPasses }

test "a file is gone through again and again just if each run rewinds it twice during the scan" (
  plans: [Passes; 3],
  is_idle_at_first: Bool,
) {
  story = story_of(machine => {
    plan = plans[machine.run_number - 1]
    (a, b) = (machine.open("a", 400 * 80), machine.open("b", plan.during * 400 * 120))
    if not is_idle_at_first { machine.close(b) }
    for pass in -plan.before..plan.during + max(plan.after, 1 - plan.before) {
      machine.seek(a, 0)
      machine.work(20)
      while not machine.is_at_end(a) {
        machine.read(a, 80)
        if 0 <= pass < plan.during { machine.read(b, 120) }
      }

      machine.work(20)
    }
  })

  manner = if plans.all(plan => plan.during >= 3) {
    "again and again"
  } else {
    "more than once, and moves"
  }

  expect story
    == ["`a` (80-byte records) is gone through {manner} while `b` (120-byte records) is scanned."]
}

test "a run that has neither file doesn't count against that" {
  runs = simulated.runs(6, machine => {
    if machine.run_number == 6 { return }
    (a, b) = (machine.open("a", 400 * 80), machine.open("b", 1200 * 120))
    while not machine.is_at_end(b) {
      if machine.is_at_end(a) { machine.seek(a, 0) }
      machine.read(a, 80)
      machine.read(b, 120)
    }
  })

  expect sentences(inference.infer(runs))[0].contains("again and again")
}

test "a sort, whose buffer size isn't called a record size" {
  expect story_of(machine => {
    machine.read_to_end(machine.open("in", 4096 * 500, :read_write), 4096)
    out = machine.open("out", 0, :read_write)
    for _ in 0..500 { machine.write(out, 4096) }
  })
    == [
      "`in` is read before `out` is written, as in a sort or a summary.",
      "`out` is written from front to back.",
      "`in` is scanned from front to back.",
    ]
}

test "a table that's loaded first doesn't make the job a sort" {
  story = story_of(machine => {
    machine.read_to_end(machine.open("table", 4096 * 500), 4096)
    (input, out) = (machine.open("in", 4096 * 500), machine.create("out"))
    for _ in 0..500 {
      machine.read(input, 4096)
      machine.write(out, 4096)
    }
  })

  expect story.has("`table` is read first, and then `in`.")
  expect not story.any(sentence => sentence.contains("sort"))
}

test "a file that's copied backward" {
  expect story_of(machine => jobs.backward_copy(edit machine))
    == ["`out` is written as the job reads `in`.", "`in` is scanned from back to front."]
}

test "a file that's copied to the back of its output first" {
  expect story_of(machine => {
    (input, out) = (machine.open("in", 4096 * 500), machine.open("out", 4096 * 500, :write))
    for block in reverse 0..500 {
      machine.read(input, 4096)
      machine.seek(out, block * 4096)
    }
  }) == ["`in` is scanned from front to back.", "`out` is scanned from back to front."]
}

data MovingFile { access: trace.Access, way: Motion }

test "the summary names every file whose way of moving was confirmed" (moving: [MovingFile; 3]) {
  runs = simulated.runs(3, machine => {
    files = List.filled_by(moving.size, at => machine.open("{at}", 400 * 80, moving[at].access))
    for step in 0..400 {
      for file in files {
        machine.seek(
          file,
          80 * match moving[file].way {
            :scan => step
            :backward_scan => 399 - step
            :rescan => step % 100
            :jumps => machine.rng.below(400)
          },
        )
      }
    }
  })

  inferred = inference.infer(runs)
  story = sentences(inferred).join("\n")
  for cursor in inferred.cursors {
    expect story.contains("`{cursor.file}`") == (inferred.motion_finding(cursor) is not none)
  }
}

test "a file on its own" {
  expect story_of(machine => machine.read_to_end(machine.open("a", 80_000), 80))
    == ["`a` (80-byte records) is scanned from front to back."]
}

test "two files that are matched with a third in turn aren't side by side with each other" {
  master = each("a", "z")
  story = story_of(machine => {
    matched = machine.open(master, 2000 * 4096)
    for name in ["m", "n"] {
      file = machine.open(name, 1000 * 4096)
      while not machine.is_at_end(file) {
        machine.read(file, 4096)
        machine.read(matched, 4096)
      }
    }
  })

  merges = story.filter(sentence => sentence.contains("side by side"))
  expect merges.size == 2
  expect merges[0].contains("2 sorted files: `m` and `{master}` are")
  expect merges[1].contains("2 sorted files: `n` and `{master}` are")
}

test "a merge isn't lost because the file that's named first starts a little early" {
  expect story_of(machine => {
    files = ["a", "b", "c"].map(name => machine.open(name, 4096 * 1000))
    for _ in 0..(if machine.run_number == 3 { 240 } else { 160 }) { machine.read(files[0], 4096) }
    for _ in 0..400 {
      for file in files { machine.read(file, 4096) }
    }
  }).any(sentence => sentence.contains("3 sorted files"))
}

// The phases of a job during which it scans a file.
type Phase = Int where 0 <= it < 4
data Use { first: Phase, last: Phase }

fn Use.covers(self, phase: Int) -> Bool { min(@first, @last) <= phase <= max(@first, @last) }

test "files that are called side by side were all in use at once" (uses: [Use; 5]) {
  story = story_of(machine => {
    files = List.filled_by(uses.size, index => machine.open("{index}", 2000 * 80))
    for phase in 0..4 {
      for _ in 0..200 {
        for file in files {
          if uses[file].covers(phase) { machine.read(file, 80) }
        }
      }
    }
  })

  groups = story
    .filter(sentence => sentence.contains("side by side"))
    .map(sentence => sentence.split('`').filter_map(part => part.to_int()))
  for group in groups {
    expect [0, 1, 2, 3].any(phase => group.all(file => uses[file].covers(phase)))
  }

  // Nor is a file left out of the merge if it's in use all the while that another is.
  for inner in 0..uses.size {
    for outer in 0..uses.size {
      is_within = [0, 1, 2, 3].all(at => uses[outer].covers(at) or not uses[inner].covers(at))
      if is_within and inner != outer {
        expect groups.any(group => group.has(inner) and group.has(outer))
      }
    }
  }
}

type FileNumber = Int where 0 <= it < 3
data DrawnCursor { file: FileNumber, can_write: Bool }

test "a merge counts each file once, however it's opened" (drawn: [DrawnCursor; 5]) {
  used = drawn[..each(2..=5)]
  story = story_of(machine => {
    cursors = used.map(one => {
      machine.open("{one.file}", 300 * 80, if one.can_write { :read_write } else { :read })
    })

    for _ in 0..300 {
      for cursor in cursors { machine.read(cursor, 80) }
    }
  })

  files = [0, 1, 2].count(file => used.any(one => one.file == file))
  expect story.size == 1 and story[0].count("`") == 2 * used.size
  if files == 1 {
    expect story[0].starts_with("Probably one file compared or merged with itself: ")
    expect story[0].ends_with(" are scanned side by side.")
  } else {
    expect story[0].starts_with("Probably a merge or a match of {files} sorted files: ")
  }
}
