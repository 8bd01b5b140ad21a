// Each row with the line that it begins on, and then what's broken, if anything.
data Reading { rows: List<(Int, List<Text>)> = [], broken: csv.ParseError? = none }

fn read_all(text: Str) -> Reading {
  var reading = Reading {}, reader = Reader(text)
  while reader.find_row() {
    line = reader.line
    var row = List<Text>()
    count = reader.read_row((at, cell) => {
      expect at == row.size
      row.push(cell)
    }) catch e {
      return Reading { ..reading, broken: e }
    }

    expect count == row.size
    reading.rows.push((line, row))
  }

  reading
}

fn read_by_library(text: Str) -> Reading {
  var reading = Reading {}, reader = csv.reader(text, ',')
  while reader.next() catch e { return Reading { ..reading, broken: e } } {
    reading.rows.push((reader.line, reader.row))
  }

  reading
}

test "a row's line counts blank lines, and the breaks inside cells" {
  expect read_all("\u{feff}a,\"b, \"\"c\"\"\"\r\n\r\n\"d\ne\",\n\nf")
    == Reading { rows: [(1, ["a", `b, "c"`]), (3, ["d\ne", ""]), (6, ["f"])] }
}

const pieces: List<Text> = [",", `"`, "\n", "\r", "é", "\u{feff}"]

fn compare_all(start: Str, more: Int) {
  expect read_all(start) == read_by_library(start)
  if more == 0 { return }
  for piece in pieces { compare_all(start + piece, more - 1) }
}

test "every short text is read as the csv library reads it" { compare_all("", 7) }

test "a row that the csv library writes is read back" (first: Text, others: List<Text>) {
  row = [first] + others
  var text = ""
  csv.add_exact_row(edit text, row, ',')
  expect read_all(text) == Reading { rows: [(1, row)] }
}
