// Typical batch jobs, for the simulated machine.
import ./simulated { Machine }
import ./trace { Access }

pub fn look_up(edit machine: Machine, file: Size, records: Int = 1) {
  machine.seek(file, 100 * machine.rng.below(1000))
  for _ in 0..records { machine.read(file, 100) }
}

pub fn merge(edit machine: Machine, b_records: Int = 1500) {
  inputs = [machine.open("a", 1500 * 80), machine.open("b", b_records * 80)]
  out = machine.create("out")
  while not inputs.all(input => machine.is_at_end(input)) {
    input = inputs[machine.rng.below(2)]
    if machine.is_at_end(input) { continue }
    machine.read(input, 80)
    machine.write(out, 80)
  }
}

pub fn concatenate(edit machine: Machine) {
  inputs = [machine.open("a", 1500 * 80), machine.open("b", 1500 * 80)]
  out = machine.create("out")
  for input in inputs {
    while not machine.is_at_end(input) {
      machine.read(input, 80)
      machine.write(out, 80)
    }
  }
}

pub fn backward_copy(edit machine: Machine) {
  (input, out) = (machine.open("in", 4096 * 500), machine.create("out"))
  for block in reverse 0..500 {
    machine.seek(input, block * 4096)
    machine.write(out, 4096)
  }
}

pub fn lookups(edit machine: Machine, one_in: Int = 1, work: Int = 0) {
  orders = machine.open("orders", 600 * 80)
  customers = machine.open("customers", 100_000)
  for order in 0..600 {
    machine.read(orders, 80)
    if order % one_in == 0 { look_up(edit machine, customers) }
    machine.work(work)
  }
}

// Goes through the orders as `lookups` would, and does nothing else.
pub fn orders_alone(edit machine: Machine) {
  machine.read_to_end(machine.open("orders", 600 * 80), 80)
}

pub fn nested_loop(edit machine: Machine, stops_at_match: Bool = false) {
  orders = machine.open("orders", 100 * 80)
  prices = machine.open("prices", 500 * 40)
  while not machine.is_at_end(orders) {
    machine.read(orders, 80)
    machine.seek(prices, 0)
    count = if stops_at_match { 1 + machine.rng.below(500) } else { 500 }
    for _ in 0..count { machine.read(prices, 40) }
  }
}

// Has the files of `lookups`, but goes through the customers for each order.
pub fn short_nested_loop(edit machine: Machine, passes: Int, samples_per_pass: Int) {
  records = samples_per_pass * machine.interval
  orders = machine.open("orders", passes * 80)
  customers = machine.open("customers", records * 100)
  for _ in 0..passes {
    machine.read(orders, 80)
    machine.seek(customers, 0)
    machine.read_to_end(customers, 100)
  }
}

// Goes through the prices once for each batch of 1 to `largest_batch` orders.
pub fn batched_loop(edit machine: Machine, largest_batch: Int, order_size: Int = 80) {
  orders = machine.open("orders", 40 * largest_batch * order_size)
  prices = machine.open("prices", 200 * 40)
  while not machine.is_at_end(orders) {
    machine.read(orders, order_size * (1 + machine.rng.below(largest_batch)))
    machine.seek(prices, 0)
    machine.read_to_end(prices, 40)
  }
}

// Between them, these give every kind of finding.
pub type Typical = merge | concatenation | lookups | nested_loop | backward_copy

pub fn Typical.run(self, edit machine: Machine) {
  match self {
    :merge => merge(edit machine, b_records: 600)
    :concatenation => concatenate(edit machine)
    :lookups => lookups(edit machine, work: 10)
    :nested_loop => nested_loop(edit machine, stops_at_match: true)
    :backward_copy => backward_copy(edit machine)
  }
}

pub type PartRecords = Int where 0 <= it <= 300

// How a job goes through its parts, beside a scan of the orders.
pub type PartsWay = in_turn | backward | twice | for_each_order | looked_up | before_orders

// Uses part.0, part.1 and so on, one at a time. Each has this many records of 80 bytes.
pub fn parts(edit machine: Machine, records: [Int], way: PartsWay, access: Access = :read) {
  files = List.filled_by(records.size, at => machine.open("part.{at}", 80 * records[at], access))
  for file in files { machine.hide(file) }

  orders = machine.open("orders", 120 * 10_000)
  if way is :looked_up {
    for _ in 0..300 {
      machine.read(orders, 120)
      file = files[machine.rng.below(files.size)]
      machine.seek(file, 80 * machine.rng.below(records[file] + 1))
      machine.work(20)
      machine.hide(file)
    }

    return
  }

  for _ in 0..match way {
    :twice => 2
    :for_each_order => 12
    else => 1
  } {
    if way is :for_each_order { machine.read(orders, 120) }
    for file in files {
      for at in 0..=records[file] {
        machine.seek(file, 80 * if way is :backward { records[file] - at } else { at })
        if way is :in_turn | :backward | :twice { machine.read(orders, 120) }
      }

      machine.close(file)
    }
  }

  if way is :before_orders { machine.read_to_end(orders, 1200) }
}
