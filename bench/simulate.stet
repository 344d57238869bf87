// Runs one of the simulations, and prints its checksum. The time goes to standard error, so that
// `stet profile` can compare the output of two builds.
import ./simulations

const pops = 20_000_000

fn main() -> u8 {
  [name, count] = Env.args() else return usage()
  size = count.to_int() else return usage()
  if not (1 <= size <= 100_000_000) { return usage() }

  start = Clock.monotonic()
  checksum = match name {
    "network" => simulations.network(size, pops)
    "circuit" => simulations.circuit(size, pops)
    else => return usage()
  }

  nanoseconds = F64((Clock.monotonic() - start).micros()) * 1000.0 / F64(pops)
  Log.line("{nanoseconds.to_fixed(1)} ns a pop")
  Console.print(checksum.hex(16))
  0
}

fn usage() -> u8 {
  Log.line("usage: simulate network|circuit EVENTS, where EVENTS is from 1 to 100000000")
  2
}
