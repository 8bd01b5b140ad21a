// More of test/memory_for_imports.stet, which would take too long for the gate.
import ../test/memory_for_imports { survives_restarts }

fn main() {
  survives_restarts("512M", 5_000)
  for rows in [4_100, 33_000] { survives_restarts("1G", rows) }
}
