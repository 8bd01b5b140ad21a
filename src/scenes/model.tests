// The whole server against a model, which is written from the spec and calls none of the code.
import json
import random
import time
import server/scenarios { kill, Reply, start, TestClient }
import ../main { with_server }
import ./helpers {
  csv_header, hire, history_of, is_not_resolved, list_of, Office, open_office, outcomes, post_claim,
  post_import, post_table, problems_in, references_in, switch_on, withdraw,
}

with scenarios

type Desk = motor | home | fallback
type Product = car | pet
type Region = north | south
type Person = ann | bo
type Amount = Int where 0 <= it <= 2

data ModelRule {
  team: Desk,
  product: Product? = none,
  region: Region? = none,
  least: Amount = 0,
  most: Amount? = none,
}

type ModelRules = List<ModelRule> where it.size <= 3

data ModelClaim {
  id: Text,
  reference: Text,
  product: Product,
  region: Region,
  amount: Amount,
  routed_to: Desk,
  team: Desk,
  holder: Person? = none,
  transfers: Int = 0,
  resolved_at: Moment? = none,
  every_resolved_at: List<Moment> = [],  // including those that a reopening undid
  reopened_by: List<Text> = [],
  moves: List<Desk>,
  import_id: Text? = none,
}

// There are few of these references, so that imports and filings often want the same one.
type Tag = a | b | c | d | e

// It was resolved at the same moment as one of the claims that were filed, or a second earlier.
data ModelRow {
  tag: Tag,
  product: Product = :car,
  region: Region = :north,
  amount: Amount = 0,
  routed_to: Desk = :motor,
  resolved_in: Desk = :home,
  resolved_with: u8 = 0,
  is_earlier: Bool = false,
}

type ModelRows = List<ModelRow> where it.size <= 3

// One end of a replay's period. It's the time at which one of the claims was resolved, where a slip
// would show, or a moment later.
data Edge { claim_at: u8, is_just_after: Bool }

type Step =
  | file(Product, Region, Amount)
  | next(Person, Desk)
  | transfer(Person, Desk)
  | resolve(Person)
  | release(Person)
  | reopen(Person, u8)
  | try_draft(ModelRules, from: Edge?, until: Edge?)
  | activate(ModelRules)
  | import_rows(ModelRows)
  | withdraw(u8)
  | file_as(Tag)
  | crash

type Steps = List<Step> where it.size <= 24

fn first_rule(rules: [ModelRule], job: ModelClaim) -> Int? {
  for at, rule in rules {
    if (rule.product else job.product) == job.product
        and (rule.region else job.region) == job.region
        and rule.least <= job.amount <= (rule.most else job.amount) {
      return at + 1
    }
  }

  none
}

fn first_match(rules: [ModelRule], job: ModelClaim) -> Desk {
  if first_rule(rules, job) is some(number) { rules[number - 1].team } else { :fallback }
}

fn ModelClaim.is_resolved(self) -> Bool { @resolved_at is not none }

fn ModelClaim.is_waiting(self) -> Bool { @holder is none and not @is_resolved() }

fn rules_json(rules: [ModelRule]) -> Text {
  each_rule = rules.map(rule => {
    var object = json.object().put("team", rule.team.name).put("min_cents", rule.least)
    if rule.product is some(product) { object = object.put("products", [product.name]) }
    if rule.region is some(region) { object = object.put("regions", [region.name]) }
    if rule.most is some(most) { object = object.put("max_cents", most) }
    object.finish()
  })

  "[{each_rule.join(",")}]"
}

// A saved replay, and the claims that it should have covered.
data ModelReplay { path: Text, rules: List<ModelRule>, done: List<ModelClaim> }

fn time_at(edge: Edge, model: [ModelClaim]) -> Moment {
  times = model.flat_map(job => job.every_resolved_at)
  times[Int(edge.claim_at) % times.size] + if edge.is_just_after { 1ms } else { 0ms }
}

// Writes a draft and replays it. Returns none if the period is rightly refused.
fn replay_draft(
  analyst: TestClient,
  rules: [ModelRule],
  from: Moment?,
  until: Moment?,
  model: [ModelClaim],
) -> ModelReplay? {
  replays = "/tables/{post_table(analyst, rules_json(rules)).text_at("id")}/replays"
  var period = List<Text>()
  if from is some(at) { period.push("from={at}") }
  if until is some(at) { period.push("until={at}") }
  report = analyst.post("{replays}?{period.join("&")}", "")
  if from is some(first) and until is some(last) and last <= first {
    expect report.status() == 400
    return none
  }

  done = model.filter(job => {
    job.resolved_at is some(at)
      and (from is not some(first) or first <= at)
      and (until is not some(last) or at < last)
  })

  saved = ModelReplay { path: "{replays}/{report.text_at("id")}", rules, done }
  saved.expect_report(report)
  saved
}

fn ModelReplay.outcome_of(self, job: ModelClaim) -> Text {
  match (job.routed_to == job.team, first_match(@rules, job) == job.team) {
    (true, true) => "still_right"
    (false, true) => "fixed"
    (true, false) => "broken"
    (false, false) => "still_wrong"
  }
}

fn ModelReplay.expect_report(self, report: Reply) {
  expect report.int_at("replayed") == @done.size
  expect report.int_at("imported") == @done.count(job => job.import_id is not none)
  for outcome in outcomes {
    expect report.int_at("outcomes.{outcome}") == @done.count(job => @outcome_of(job) == outcome)
  }

  teams = [Desk.fallback, :home, :motor].filter_map(team => {
    before = @done.count(job => job.routed_to == team)
    after = @done.count(job => first_match(@rules, job) == team)
    resolved = @done.count(job => job.team == team)
    if before + after + resolved == 0 { return none }
    json.object()
      .put("team", team.name)
      .put("before", before)
      .put("after", after)
      .put("shift", after - before)
      .put("resolved", resolved)
      .finish()
  })

  expect report.json_at("teams") == "[{teams.join(",")}]"

  expect report.int_at("rules.size") == @rules.size
  for at in 0..@rules.size {
    expect report.int_at("rules.{at}.rule") == at + 1
    @expect_hits(report, "rules.{at}", at + 1)
  }

  @expect_hits(report, "unmatched", none)
}

fn ModelReplay.expect_hits(self, report: Reply, field: Str, rule: Int?) {
  fired = @done.filter(job => first_rule(@rules, job) == rule)
  expect report.int_at("{field}.fired") == fired.size
  expect report.int_at("{field}.right") == fired.count(job => first_match(@rules, job) == job.team)
}

// An `outcome` of "" asks for them all.
fn ModelReplay.expect_list(self, analyst: TestClient, outcome: Str) {
  rows = list_of(analyst, @path, outcome)
  expect Set.of(references_in(rows)).size == rows.size
  expect rows == @done.filter(job => outcome == "" or @outcome_of(job) == outcome).map(job => {
    filed = if job.import_id is none { some(job) } else { none }
    json.object()
      .put("id", filed?.id)
      .put("import", job.import_id)
      .put("reference", job.reference)
      .put("product", job.product.name)
      .put("region", job.region.name)
      .put("amount_cents", job.amount)
      .put("routed_to", job.routed_to.name)
      .put("transfers", filed?.transfers)
      .put("resolved_in", job.team.name)
      .put("resolved_at", job.resolved_at)
      .put("would_go_to", first_match(@rules, job).name)
      .put("rule", first_rule(@rules, job))
      .put("outcome", @outcome_of(job))
      .finish()
  })
}

fn expect_claim(client: TestClient, job: ModelClaim) {
  shown = client.get("/claims/{job.id}")
  status = if job.is_resolved() {
    "resolved"
  } else if job.is_waiting() {
    "waiting"
  } else {
    "claimed"
  }

  expect shown.text_at("reference") == job.reference and shown.int_at("amount_cents") == job.amount
  expect shown.text_at("product") == job.product.name and shown.text_at("region") == job.region.name
  expect shown.text_at("team") == job.team.name and shown.text_at("status") == status
  expect shown.int_at("transfers") == job.transfers
  expect shown.text_at("routed.team") == job.routed_to.name

  moves = history_of(client, job.id).filter_map(event => {
    (action, team) = event.cut(' ')
    if action is "filed" | "rerouted" | "transferred" { Desk.from_name(try team) } else { none }
  })

  expect moves == job.moves

  events = client.get("/claims/{job.id}/history")
  reopenings = List
    .filled_by(events.int_at("items.size"), i => "items.{i}")
    .filter(event => events.text_at("{event}.action") == "reopened")

  expect reopenings.map(event => events.text_at("{event}.by")) == job.reopened_by
}

fn last_event_at(client: TestClient, id: Str) -> Moment {
  events = client.get("/claims/{id}/history")
  time.parse(events.text_at("items.{events.int_at("items.size") - 1}.at"))
    else panic("that's a time")
}

fn file_for_model(
  client: TestClient,
  active: [ModelRule],
  reference: Str,
  product: Product,
  region: Region,
  amount: Amount,
) -> ModelClaim {
  id = post_claim(client, reference, product.name, amount, region.name).text_at("id")
  job = ModelClaim {
    id,
    reference,
    product,
    region,
    amount,
    routed_to: :fallback,
    team: :fallback,
    moves: [],
  }

  team = first_match(active, job)
  ModelClaim { ..job, routed_to: team, team, moves: [team] }
}

// Returns the claims that the import adds, which is none of them if a reference is in use.
fn import_for_model(
  analyst: TestClient,
  rows: [ModelRow],
  filed: [ModelClaim],
  standing: [ModelClaim],
) -> List<ModelClaim> {
  var file = Text(csv_header), problems = List<Text>(), added = List<ModelClaim>()
  for at, row in rows {
    ModelRow { tag, product, region, amount, routed_to, resolved_in, .. } = row
    resolved_at = time_at(Edge { claim_at: row.resolved_with, is_just_after: false }, filed)
      - if row.is_earlier { 1s } else { 0s }
    file.add("\n{tag},{product},{region},{amount},{routed_to},{resolved_in},{resolved_at}")
    if (added + filed + standing).any(job => job.reference == tag.name) {
      problems.push("{at + 2} reference")
    }

    added.push(ModelClaim {
      id: "",
      reference: tag.name,
      product,
      region,
      amount,
      routed_to,
      team: resolved_in,
      resolved_at,
      moves: [],
    })
  }

  reply = post_import(analyst, file)
  if rows.is_empty() {
    expect reply.text_at("error") == "bad_file"
    return []
  }

  if not problems.is_empty() {
    expect problems_in(reply) == problems
    return []
  }

  expect reply.status() == 201 and reply.int_at("claim_count") == rows.size
  added.map(job => ModelClaim { ..job, import_id: reply.text_at("id") })
}

fn run_against_model(steps: [Step]) {
  Office { admin, analyst } = open_office()
  people = Person.all.map(person => hire(admin, person.name, ["motor", "home", "fallback"]))
  var model = List<ModelClaim>(), active = List<ModelRule>(), replays = List<ModelReplay>()
  var imports = List<Text>(), standing = List<ModelClaim>()
  for number, step in steps {
    match step {
      :file(product, region, amount) => {
        model.push(file_for_model(admin, active, "C{number}", product, region, amount))
      }
      :file_as(tag) => if (model + standing).any(job => job.reference == tag.name) {
        expect post_claim(admin, tag.name, "car").text_at("error") == "already_filed"
      } else {
        model.push(file_for_model(admin, active, tag.name, :car, :north, 0))
      }
      :import_rows(rows) => {
        added = import_for_model(analyst, rows, model, standing)
        if added.first()?.import_id is some(id) { imports.push(id) }
        standing += added
      }
      :withdraw(which) => {
        id = imports[Int(which) % imports.size]
        expect withdraw(analyst, id).status() == 200
        standing.retain(job => job.import_id != id)
      }
      :next(person, team) => {
        reply = people[Int(person)].next(team.name)
        if edit model.first_where(job => job.is_waiting() and job.team == team) is some(job) {
          expect reply.text_at("id") == job.id
          job.holder = person
        } else {
          expect reply.status() == 204
        }
      }
      :transfer(person, team) => if edit model.first_where(job => job.holder == person)
          is some(job) {
        expect people[Int(person)].transfer(job.id, team.name).status()
          == if team == job.team { 409 } else { 200 }
        if team != job.team {
          job = ModelClaim { ..job, team, holder: none, transfers: job.transfers + 1 }
          job.moves.push(team)
        }
      }
      :resolve(person) => if edit model.first_where(job => job.holder is not none) is some(job) {
        expect people[Int(person)].resolve(job.id).status()
          == if job.holder == person { 200 } else { 403 }
        if job.holder == person {
          at = last_event_at(admin, job.id)
          job = ModelClaim { ..job, holder: none, resolved_at: at }
          job.every_resolved_at.push(at)
        }
      }
      :release(person) => if edit model.first_where(job => job.holder == person) is some(job) {
        expect people[Int(person)].release(job.id).status() == 200
        job.holder = none
      }
      :reopen(person, which) => {
        at = Int(which) % model.size
        edit job = model[at]
        reply = people[Int(person)].reopen(job.id)
        if job.is_resolved() {
          expect reply.status() == 200
          job.resolved_at = none
          job.reopened_by.push(people[Int(person)].id)
        } else {
          expect is_not_resolved(reply)
        }
      }
      :try_draft(rules, from, until) => {
        (first, last) =
          (from.map(edge => time_at(edge, model)), until.map(edge => time_at(edge, model)))
        if replay_draft(analyst, rules, first, last, model + standing) is some(saved) {
          replays.push(saved)
        }
      }
      :activate(rules) => {
        _ = switch_on(analyst, rules_json(rules))
        active = rules
      }
      :crash => {
        kill()
        start([])
      }
    }

    // A waiting claim is wherever the active table says, unless a handler has transferred it.
    for edit job in model {
      team = first_match(active, job)
      if job.is_waiting() and job.transfers == 0 and job.team != team {
        job = ModelClaim { ..job, routed_to: team, team }
        job.moves.push(team)
      }

      expect_claim(admin, job)
    }
  }

  // Whatever has happened since, each replay has the same report, and lists the claims behind it.
  for saved in replays {
    saved.expect_report(analyst.get(saved.path))
    for outcome in outcomes + [""] { saved.expect_list(analyst, outcome) }
  }
}

fn pets_to_home() -> List<ModelRule> {
  [ModelRule { team: :home, product: :pet }, ModelRule { team: :home, least: 2 }]
}

// Random steps seldom resolve a claim, so each run begins with work at every stage.
fn opening() -> List<Step> {
  [
    :activate([ModelRule { team: :motor, product: :car }]),
    :file(:car, :north, 0),
    :file(:car, :north, 2),
    :file(:pet, :south, 1),
    :file(:car, :north, 1),
    :file(:pet, :south, 2),
    :next(:ann, :motor),
    :resolve(:ann),
    :next(:ann, :motor),
    :transfer(:ann, :home),
    :next(:bo, :home),
    :resolve(:bo),
    :try_draft(pets_to_home(), none, none),
    :file(:pet, :south, 0),
    :file(:car, :north, 2),
    :next(:ann, :fallback),
    :resolve(:ann),
    :next(:ann, :fallback),
    :next(:bo, :motor),
    :import_rows([ModelRow { tag: :a }, ModelRow { tag: :b, product: :pet, resolved_with: 1 }]),
  ]
}

test "the server agrees with a plain list of claims" (steps: Steps) {
  set_time_limit(5m)
  with_server(() => run_against_model(opening() + steps))
}

test "replays agree with the model as references move between imports and filed claims" {
  moves: List<Step> = [
    :import_rows([
      ModelRow { tag: :c, amount: 2 },
      ModelRow { tag: :d, is_earlier: true },
      ModelRow { tag: :e },
    ]),
    :import_rows([ModelRow { tag: :a }]),
    :withdraw(0),
    :import_rows([ModelRow { tag: :a, product: :pet }]),
    :file_as(:a),
    :file_as(:b),
    :withdraw(0),
    :withdraw(1),
    :crash,
    :import_rows([ModelRow { tag: :b }, ModelRow { tag: :c }, ModelRow { tag: :c }]),
    :import_rows([ModelRow { tag: :e }, ModelRow { tag: :c }]),
    :resolve(:bo),
  ]

  steps = moves.flat_map(step => [step, :try_draft(pets_to_home(), none, none)])
  with_server(() => run_against_model(opening() + steps))
}

// Generated steps seldom have several imports in a row.
test "long runs of imports, withdrawals and replays agree with the model" {
  set_time_limit(5m)
  var rng = random.new(each(1, 2, 3)), steps = opening()
  for _ in 0..60 {
    rows = List.filled_by(1 + rng.below(2), _ => ModelRow {
      tag: Tag.all[rng.below(5)],
      product: Product.all[rng.below(2)],
      resolved_in: Desk.all[rng.below(3)],
      resolved_with: u8(rng.below(3)),
    })

    edge = Edge { claim_at: u8(rng.below(3)), is_just_after: rng.below(2) == 0 }
    steps.push(match rng.below(20) {
      0 => :file_as(rows[0].tag)
      1..=7 => :import_rows(rows)
      8..=13 => :withdraw(u8(rng.below(256)))
      14..=16 => :try_draft(pets_to_home(), edge, none)
      else => :try_draft(pets_to_home(), none, edge)
    })
  }

  with_server(() => run_against_model(steps))
}

// Generated steps seldom resolve a claim again after reopening it.
test "long runs of reopenings, activations and replays agree with the model" {
  set_time_limit(5m)
  var rng = random.new(each(1, 2, 3)), steps = opening() + [Step.resolve(:ann), :resolve(:bo)]
  for _ in 0..40 {
    (person, desk, other) =
      (Person.all[rng.below(2)], Desk.all[rng.below(3)], Desk.all[rng.below(3)])
    edge = Edge { claim_at: u8(rng.below(256)), is_just_after: rng.below(2) == 0 }
    steps.push(:reopen(person, u8(rng.below(3))))
    match rng.below(8) {
      0 => steps.push(:activate([ModelRule { team: desk, product: :car }]))
      1 => steps.push(:try_draft(pets_to_home(), edge, none))
      2 => steps.push(:try_draft(pets_to_home(), none, edge))
      3 => steps += [:next(person, desk), :transfer(person, other), :resolve(person)]
      else => {
        for team in Desk.all { steps += [:next(person, team), :resolve(person)] }
        steps.push(:try_draft(pets_to_home(), none, none))
      }
    }
  }

  with_server(() => run_against_model(steps))
}

test "each of a rule's conditions decides where a claim goes, when it's filed and afterward" {
  for_some = ModelRule { team: :home, product: :pet, region: :south, least: 1, most: 1 }
  var steps: List<Step> = [:activate([for_some])]
  for product in Product.all {
    for region in Region.all {
      for amount in 0..=2 { steps.push(:file(product, region, amount)) }
    }
  }

  steps.push(:activate([ModelRule { team: :motor, region: :north, most: 1 }]))
  with_server(() => run_against_model(steps))
}

test "a replay agrees with the model over every period" {
  var edges: List<Edge?> = [none]
  for claim_at in 0..3 {
    for is_just_after in [false, true] {
      edges.push(Edge { claim_at: u8(claim_at), is_just_after })
    }
  }

  var steps = opening()
  for from in edges {
    for until in edges { steps.push(:try_draft(pets_to_home(), from, until)) }
  }

  with_server(() => run_against_model(steps + [:resolve(:bo), :crash]))
}
