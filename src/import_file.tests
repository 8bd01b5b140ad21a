import ./state { Place, Team }

const header = "reference,product,region,amount_cents,routed_to,resolved_in,resolved_at"

fn at(text: Str) -> Moment { time.parse(text) else panic("that's a time") }

// Reads a file at the start of June 2026, where motor is a team and "taken" has been imported.
fn read_now(file: [u8]) -> Rows {
  var state = State {}
  state.teams.insert("motor", Team { name: "Motor" })
  state.last_imported.insert("taken", Place { import_id: "earlier", at: 0 })
  read(text_of(file), state, at("2026-06-01T00:00:00Z"))
}

fn problems_in(file: Str) -> List<(Int, Column?)> {
  :bad(bad) = read_now(file) else return []
  bad.problems.map(problem => (problem.line, problem.column))
}

fn refusal_of(file: [u8]) -> Text {
  _ = read_now(file) catch e { return "{e.status} {e.client_code()}: {e.public_message()}" }
  "none"
}

fn good_cells() -> List<Text> {
  ["H1", "car", "north", "5", "motor", "fallback", "2026-01-01"]
}

fn row_for(reference: Str) -> Text { "{reference},{good_cells()[1..].join(",")}\n" }

test "columns are found by name, and others are ignored even if they repeat" {
  file = "\u{feff}\r\nnote,resolved_at,resolved_in,routed_to,amount_cents,region,product,reference,note\r\n"
    + "\"a,\nb\",2026-04-01T00:30:00+01:00,motor,fallback,\"12\",north,car,\"H \"\"1\"\"\",\r\n"
    + ",2026-02-01,fallback,motor,0,south,van,H2,"

  :good(good) = read_now(file) else panic("the rows are good")
  expect good.lines == [3, 5]
  expect good.claims[0] == ImportedClaim {
    reference: `H "1"`,
    past: Past {
      facts: Facts { product: "car", region: "north", amount_cents: 12 },
      routed_to: "fallback",
      resolved_in: "motor",
    },
    resolved_at: at("2026-03-31T23:30:00Z"),
  }

  expect good.claims[1].resolved_at == at("2026-02-01T00:00:00Z")
}

fn good_values(column: Column) -> List<Text> {
  match column {
    :reference => ["Taken", "H 1", "é".repeat(50)]
    :product | :region => ["a-0_z", "a".repeat(40)]
    :amount_cents => ["0", "12.0", "1000000000000000"]
    :routed_to | :resolved_in => ["motor", "fallback"]
    :resolved_at => ["0000-01-01", "2024-02-29", "2026-06-01", "2026-06-01T01:00:00+01:00"]
  }
}

fn bad_values(column: Column) -> List<Text> {
  match column {
    :reference => ["", "taken", " ", "H1 ", "\"\nH1\"", "H1\u{2003}", "é".repeat(50) + "a"]
    :product | :region => ["", "Car", "car ", "a".repeat(41)]
    :amount_cents => [
      "",
      "-1",
      "+1",
      " 1",
      "012",
      "12.50",
      "1e3",
      "1000000000000001",
      "9".repeat(30),
    ]
    :routed_to | :resolved_in => ["", "Motor", "marine"]
    :resolved_at => [
      "", "2026-02-29", "2026-1-1", "2026-01-01T10:00:00", "2026-06-02", "2026-06-01T00:00:00.001Z",
      "2026-05-31T23:30:00-01:00", "9999-12-31",
    ]
  }
}

test "each cell is good up to its limits, and bad past them" {
  column = each(Column.all)
  var row = good_cells()
  for value in good_values(column) + bad_values(column) {
    row[Int(column)] = value
    expect problems_in("{header}\n{row.join(",")}")
      == if good_values(column).has(value) { [] } else { [(2, some(column))] }
  }
}

test "a row's problem is its first bad column in the fixed order, whatever the file's" {
  order = header.split(',').list()
  first = each(0..order.size)
  row = List.filled_by(order.size, i => if i < first { good_cells()[i] } else { "" })
  [(2, some(column))] = problems_in("{order.reversed().join(",")}\n{row.reversed().join(",")}")
    else panic("there's one problem")
  expect column.name == order[first]
}

test "a bad row's reference counts against later rows, unless its cells can't be told apart" {
  rows =
    row_for("H1").replace("car", "Car") + row_for("H1") + row_for("H2,") + "H2\n" + row_for("H2")
  expect problems_in("{header}\n{rows}") == [(2, :product), (3, :reference), (4, none), (5, none)]
}

test "every bad row is counted, and the first 100 are listed" {
  :bad(bad) = read_now("{header}\n" + "H\n".repeat(150)) else panic("the rows are bad")
  expect bad.problem_count == 150
  expect bad.problems.map(problem => problem.line) == List.filled_by(100, i => i + 2)
}

test "a file that's wrong as a whole is refused, with the reason" {
  for (file, why) in [
    (Text("\n\n"), "the file is empty"),
    ("{header}\n\n", "the file has no claims"),
    (header.replace("region", "Region") + "\nH", "the header has no column region"),
    ("{header},product\nH", "the header repeats the column product"),
    ("{header}\nH\n\"H\n", "line 3 isn't CSV: a quote isn't closed"),
  ] {
    expect refusal_of(file) == "400 bad_file: {why}"
  }

  expect refusal_of(concat([header, "\n", [0xff], row_for("H1")]))
    == "400 bad_file: the file isn't UTF-8"
}

test "a file can have 50,000 claims, counting the bad ones but not blank lines" {
  file = "{header}\n\n" + row_for("H1") + "H\n".repeat(49_999) + "\n"
  expect refusal_of(file) == "none"
  expect refusal_of(file + "H") == "413 too_large: an import can have at most 50000 claims"
}

test "a bad code and a padded reference are refused in the words of their rules" {
  rows = row_for("H1").replace("car", "Car") + row_for("H2 ")
  :bad(bad) = read_now("{header}\n{rows}") else panic("the rows are bad")
  expect bad.problems.map(problem => problem.message)
    == ["must be 1 to 40 of a-z, 0-9, - and _", "can't begin or end with white space"]
}
