// test/full_of_imports.stet on a larger server, which takes too long for the gate.
import ../test/full_of_imports { survives_restarts }

fn main() {
  for rows in [4_100, 33_000] { survives_restarts("1G", rows) }
}
