// Times 100 rounds on a table of random 0s and 1s, of any shape. It prints the milliseconds that
// passed, those of CPU time, the peak megabytes, and a hash of the model and the held-out losses.

import boost { Cell, Column, Example, Kind, Options, Squared, Stopping }
import codec
import json
import random
import sha256
import unix { Process }

fn example(edit rng: random.Rng, column_count: Size, kind: Kind) -> Example {
  x = List.filled_by(column_count, _ => F64(rng.below(2)))
  cells = x.map(bit => if kind is :categories { Cell.category("{bit}") } else { :number(bit) })
  Example { cells, target: 10.0 * x[0] + 5.0 * x[1] * x[2] + rng.normal() }
}

// Returns the milliseconds of CPU time, and the peak megabytes.
fn usage_so_far() -> (Int, Int) {
  :ok(user, system, peak) = Process.resource_usage() else panic("a process can measure itself")
  ((user + system) / 1000, peak / 1_000_000)
}

fn main() -> u8 {
  [rows, width, kind_name, least_weight] = Env.args() else return misused()
  row_count = rows.to_int() else return misused()
  column_count = width.to_int() else return misused()
  kind = Kind.from_name("{kind_name}") else return misused()
  min_leaf_weight = least_weight.to_float() else return misused()
  if row_count < 0 or column_count < 3 or not (0.0 <= min_leaf_weight <= F64.max_value()) {
    return misused()
  }

  var rng = random.new(1)
  columns = List.filled_by(column_count, at => Column { name: "x{at}", kind })
  table = List.filled_by(row_count, _ => example(edit rng, column_count, kind))

  (started, (cpu_before, _)) = (Clock.monotonic(), usage_so_far())
  stopping = Stopping { max_rounds: 100, patience: 100 }
  fitted = boost.fit_table(columns, table, Squared {}, Options { min_leaf_weight }, stopping)
  (elapsed, (cpu, peak)) = (Clock.monotonic() - started, usage_so_far())

  hash = sha256.sha256("{json.encode_deep(fitted.model)} {fitted.held_out_losses}")
  Console.print("{elapsed.ms()} {cpu - cpu_before} {peak} {codec.hex(hash[..6])}")
  0
}

fn misused() -> u8 {
  Log.line("usage: shapes ROWS COLUMNS KIND LEAST_WEIGHT")
  2
}
