// Whatever an analyst has stored, it takes no more memory after a restart than it did before. This
// draws imports, drafts and replays of many shapes.
import random { Rng }
import ./support/bodies { csv_header, draft_of, Rule }
import ./support/office { Office, Stop }
import ./support/person { Made }

// With 256M, they're accepted until 115 MiB is in use. With 184M, a handler is refused from 129. So
// a restart with that much shows any growth of over a seventh, which a large server couldn't
// absorb.
const filling_memory = "256M"
const restart_memory = "184M"

type Hoard = imports | long_tables | wide_tables | replays

// A number from 1 to `most`, which is as likely to be small as to be large.
fn size_up_to(edit rng: Rng, most: Int) -> Int {
  F64(most).pow(rng.float()).to_int_clamped(1, most)
}

const team_count = 900

// Each team resolved one claim, in a year of its own, so a replay's period chooses how many it has.
// Returns the tables to replay.
fn prepare_replays(full: Office) -> List<Text> {
  var file = "{csv_header}\n"
  for i in 0..team_count {
    full.add_team("t{i}")
    file.add("T-{i},car,north,5,t{i},t{i},{1_000 + i}-01-01\n")
  }

  _ = full.analyst.api.post("/imports?name=teams", :bytes("text/csv", file))
  List.filled_by(8, i => {
    rules = List.filled_by((500 >> i) + 10 * Int(i > 0), n => Rule { max_cents: n })
    full.analyst.api.post_json<Made>("/tables", draft_of(rules)).id
  })
}

// Returns false if there was no room.
fn has_added(full: Office, hoard: Hoard, tables: [Text], edit rng: Rng) -> Bool {
  width = size_up_to(edit rng, 40)
  match hoard {
    :imports => {
      var file = "{csv_header}\n"
      code = "c".repeat(width)
      for _ in 0..size_up_to(edit rng, 30_000) {
        reference = "{rng.next()}".pad_end(width * 5 / 2, '-')
        file.add("{reference},{code},{code},5,motor,home,2020-01-01\n")
      }

      full.has_accepted("/imports?name=old", :bytes("text/csv", file))
    }
    :long_tables => {
      has_codes = rng.chance(0.3)
      rules = List.filled_by(rng.between(1, 500), n => {
        if has_codes {
          Rule { products: ["p{n}".pad_end(width, '-')] }
        } else {
          Rule { max_cents: n }
        }
      })

      full.has_accepted("/tables", :json(draft_of(rules)))
    }
    :wide_tables => {
      regions = List.filled_by(size_up_to(edit rng, 20_000), i => "r{i}".pad_end(width, '-'))
      rules = List.filled(min(20_000 / regions.size, 100), Rule { regions })
      full.has_accepted("/tables", :json(draft_of(rules)))
    }
    :replays => {
      (table, year) = (tables[rng.below(tables.size)], 1_000 + rng.below(team_count))
      full.has_accepted("/tables/{table}/replays?until={year}-06-01T00:00:00Z")
    }
  }
}

fn survives_restarts(seed: u64, hoards: [Hoard]) {
  var full = Office("{seed}", filling_memory), rng = random.new(seed)
  tables = if hoards.has(:replays) { prepare_replays(full) } else { [] }
  while has_added(full, hoards[rng.below(hoards.size)], tables, edit rng) {}

  for stop in Stop.all {
    full.restart(stop, restart_memory)
    full.work(count: 400)
  }

  full.close()
}

fn main() {
  for at, hoard in Hoard.all { survives_restarts(u64(at), [hoard]) }
  survives_restarts(100, Hoard.all)
}
