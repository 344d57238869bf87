// Runs each workload with a million events pending. One that took quadratic time would never end.
import ../bench/workloads { Workload }

fn main() {
  for workload in Workload.all { workloads.run(workload, 1_000_000, 1_000_000) }
}
