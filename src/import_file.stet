// Reads a CSV file of past claims, and says what's wrong with it.
import csv
import error
import json { Json }
import time
import ./cells
import ./replay { Past }
import ./routing { Cents, Code, Facts }
import ./state { ImportedClaim, is_padded, NewReference, Reference, State }

const max_claims = 50_000
const max_problems = 100

// A bad cell is refused in the words that a filing would get. Only a type's `where` can hold those,
// so they're read from it as the program is built.
const not_code_message: Text = message_for<Code>(`"not a code"`)
const padded_message: Text = message_for<NewReference>(`" padded "`)

fn message_for<T: Json + Owned>(bad_json: Str) -> Text {
  _ = json.decode<T>(bad_json) catch json.Error(e) { return "{e.reason}" }
  panic("that value is refused")
}

// A row's problem is with the first of these that's bad.
pub type Column =
  | reference
  | product
  | region
  | amount_cents
  | routed_to
  | resolved_in
  | resolved_at

table Mistake | message: Str {
  wrong_width | "the row doesn't have as many cells as the header"
  bad_size    | "must be 1 to 100 bytes"
  padded      | padded_message
  repeated    | "is in an earlier row"
  filed       | "belongs to a claim that was filed here"
  imported    | "is in an import that stands"
  not_code    | not_code_message
  not_cents   | "must be a whole number from 0 to 10^15"
  not_team    | "there is no such team"
  not_time    | "must be an RFC 3339 time, or a date"
  in_future   | "can't be in the future"
}

// `column` is none if the row has the wrong number of cells.
data Flaw { column: Column?, mistake: Mistake }

pub data Problem { line: Int, column: Column?, message: Text }
pub Problem is Json { writes_null = true }

// How many rows are bad, and the first of them.
pub data BadRows { problem_count: Int = 0, problems: List<Problem> = [] }

fn BadRows.add(edit self, line: Int, flaw: Flaw) {
  @problem_count += 1
  if @problems.size < max_problems {
    @problems.push(Problem { line, column: flaw.column, message: flaw.mistake.message })
  }
}

// The claims of a file with no bad row, and the line that each begins on.
pub type GoodRows { pub readonly claims: Frozen<List<ImportedClaim>>, lines: List<Int> }
  claim are_distinct(@claims)
  claim every imported in @claims { not is_padded(imported.reference) }

pub spec fn are_distinct(claims: [ImportedClaim]) -> Bool {
  every i in 0..claims.size {
    every j in 0..i { claims[j].reference != claims[i].reference }
  }
}

// The rows whose references are in use now, if any. Nothing else can turn a good row bad.
pub fn GoodRows.clashes(self, state: State) -> BadRows? {
  claim (result is none) == every imported in @claims { state.is_free(imported.reference) }

  var bad = BadRows {}
  for at, imported in @claims {
    invariant bad.problem_count >= 0
    invariant (bad.problem_count == 0) == every i in 0..at { state.is_free(@claims[i].reference) }

    if clash(state, imported.reference) is some(flaw) { bad.add(@lines[at], flaw) }
  }

  if bad.problem_count > 0 { bad } else { none }
}

pub type Rows = good(GoodRows) | bad(BadRows)

pub fn text_of(file: [u8]) -> Str { file.utf8() else fail bad_file("the file isn't UTF-8") }

// Fails with 400 `bad_file` if the file as a whole is wrong, or 413 if it has too many claims.
pub fn read(text: Str, state: State, now: Moment) -> Rows {
  read_rows(text, state, now) catch csv.ParseError(e) {
    fail bad_file("line {e.line} isn't CSV: {e.kind.message()}")
  }
}

fn bad_file(take why: error.Sentence) -> error.Error { error.bad_request(why, code: "bad_file") }

fn read_rows(text: Str, state: State, now: Moment) -> Rows {
  var reader = cells.Reader(text)
  header = read_header(edit reader)

  var claims = List<ImportedClaim>(), lines = List<Int>(), bad = BadRows {}, earlier = Set<Text>()
  while reader.find_row() {
    invariant are_distinct(claims) and every imported in claims { earlier.has(imported.reference) }

    if claims.size + bad.problem_count >= max_claims {
      fail error.new(413, "an import can have at most {max_claims} claims", code: "too_large")
    }

    line = reader.line
    imported = claim_in(header.read_row(edit reader), edit earlier, state, now) catch Flaw(flaw) {
      bad.add(line, flaw)
      continue
    }

    claims.push(imported)
    lines.push(line)
  }

  if bad.problem_count > 0 { return :bad(bad) }
  if claims.is_empty() { fail bad_file("the file has no claims") }
  :good(GoodRows { claims: Frozen.of(claims), lines })
}

// `positions` has where each Column is, in the order of Column.
data Header { width: Int, positions: List<Int> }

fn read_header(edit reader: cells.Reader) -> Header {
  if not reader.find_row() { fail bad_file("the file is empty") }
  var found = Map<Column, Int>(), repeated: Column? = none
  width = reader.read_row((at, name) => {
    column = Column.from_name(name) else return
    if found.has(column) { repeated = column }
    found[column] = at
  })

  if repeated is some(column) { fail bad_file("the header repeats the column {column}") }
  positions = Column.all.map(column => {
    found.get(column) else fail bad_file("the header has no column {column}")
  })

  Header { width, positions }
}

// A row's cells, in the order of Column.
data Row { cells: List<Text> }

fn Row.at(self, column: Column) -> Str { @cells[Int(column)] }

fn Header.read_row(self, edit reader: cells.Reader) -> Row {
  var row = Row { cells: List.filled(@positions.size, "") }
  width = reader.read_row((at, cell) => {
    if @positions.find(at) is some(column) { row.cells[column] = cell }
  })

  if width != @width { fail Flaw { column: none, mistake: :wrong_width } }

  row
}

// `earlier` has the references of the rows above, good or bad, and gains this one's.
fn claim_in(row: Row, edit earlier: Set<Text>, state: State, now: Moment) -> ImportedClaim {
  claim every other: Text {
    if (old earlier).has(other) { earlier.has(other) }
  }

  claim if succeeds {
    earlier.has(result.reference) and not (old earlier).has(result.reference)
  }

  claim if succeeds { not is_padded(result.reference) }

  reference = Reference.of(row.at(:reference))
    else fail Flaw { column: :reference, mistake: :bad_size }
  if is_padded(reference) { fail Flaw { column: :reference, mistake: :padded } }

  if earlier.has(reference) { fail Flaw { column: :reference, mistake: :repeated } }

  earlier.add(reference)
  if clash(state, reference) is some(flaw) { fail flaw }

  product = row.code(:product)
  region = row.code(:region)
  amount_cents = cents_in(row.at(:amount_cents))
    else fail Flaw { column: :amount_cents, mistake: :not_cents }
  routed_to = row.team(:routed_to, state)
  resolved_in = row.team(:resolved_in, state)
  resolved_at = time_in(row.at(:resolved_at))
    else fail Flaw { column: :resolved_at, mistake: :not_time }
  if resolved_at > now { fail Flaw { column: :resolved_at, mistake: :in_future } }

  facts = Facts { product, region, amount_cents }
  ImportedClaim { reference, past: Past { facts, routed_to, resolved_in }, resolved_at }
}

fn clash(state: State, reference: Str) -> Flaw? {
  if state.is_filed(reference) {
    Flaw { column: :reference, mistake: :filed }
  } else if state.is_imported(reference) {
    Flaw { column: :reference, mistake: :imported }
  } else {
    none
  }
}

fn Row.code(self, column: Column) -> Code {
  Code.of(@at(column)) else fail Flaw { column, mistake: :not_code }
}

fn Row.team(self, column: Column, state: State) -> Code {
  if Code.of(@at(column)) is some(team) and state.has_team(team) { return team }
  fail Flaw { column, mistake: :not_team }
}

// An amount is read as it is for filing, but no cell may be padded.
fn cents_in(cell: Str) -> Cents? {
  if cell.trim() != cell { return none }
  Cents.of(try json.try_decode<Int>(cell))
}

fn time_in(cell: Str) -> Moment? {
  time.parse(cell) else time.Date.parse(cell).map(date => date.start_of_day())
}
