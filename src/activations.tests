// Activations that overlap each other and the handlers' work, against a plain model. Batches have
// two claims here, and run only when a step says so, so a few steps reach every order of events.
import server/saved_state
import ./access { Role }
import ./fitted { Fitted }
import ./replay { Tally }
import ./routing { Code, Facts, Rule }
import ./state { Replay, Scope, Seat, Table, Team }

const small_batch = 2

table Desk | code: Code {
  motor    | "motor"
  home     | "home"
  fallback | "fallback"
}

type Draft = empty | all_to_motor | split

fn rules_of(draft: Draft) -> List<Rule> {
  match draft {
    :empty => []
    :all_to_motor => [Rule { team: "motor" }]
    :split => [Rule { team: "home", min_cents: 1000 }, Rule { team: "motor" }]
  }
}

table desk_for(draft: Draft, is_large: Bool) -> Desk {
  :empty        | _     => :fallback
  :all_to_motor | _     => :motor
  :split        | true  => :home
  :split        | false => :motor
}

type Step =
  | activate(Draft)
  | run_newest_batch
  | run_oldest_batch
  | file(Bool)
  | next(Desk)
  | release
  | transfer(Desk)
  | resolve
  | reopen

type Steps = List<Step> where it.size <= 30
type Stage = waiting | held | resolved

data ModelClaim {
  id: Text,
  is_large: Bool,
  desk: Desk,
  routed_under: Int,
  stage: Stage = :waiting,
  was_transferred: Bool = false,
}

// The real state, and the model beside it. `moved` has a count for each activation.
data Office {
  state: State,
  claims: List<ModelClaim> = [],
  active: Draft = :empty,
  moved: List<Int> = [],
  clerk: Tx,
}

fn tx_for(user_id: Str, role: Role = :handler) -> Tx {
  saved_state.fake_tx(user_id, Moment.epoch(), role.rank)
}

// An office with seven claims in the fallback queue, and three tables that are ready to activate.
fn Office.new() -> Office {
  var state = State {}
  at = Moment.epoch()
  for desk in Desk.all {
    if desk != :fallback { state.teams.insert(desk.code, Team { name: "a team" }) }
    state.seats.insert((desk.code, "ann"), Seat { since: at })
  }

  for draft in Draft.all {
    rules = rules_of(draft)
    state.tables.insert(draft.name, Table {
      name: "a table",
      rules: Fitted { items: Frozen.of(rules) },
      dead_rule_count: 0,
      gap_count: 0,
      author: "ada",
      written_at: at,
    })

    scope = Scope { from: none, until: none, last_resolution: 0 }
    state.replays.insert((draft.name, "r1"), Replay { by: "ada", at, scope, tally: Tally(rules) })
  }

  var office = Office { state, clerk: tx_for("ann") }
  for i in 0..7 { office.take_step(:file(i % 2 == 0)) }
  office
}

fn ModelClaim.follows_rules(self) -> Bool { @stage == :waiting and not @was_transferred }

// Routes the model's claim at this position, and returns whether it moved.
fn Office.route(edit self, at: Int) -> Bool {
  job = @claims[at]
  desk = desk_for(@active, job.is_large)
  @claims[at] = ModelClaim { ..job, desk, routed_under: @moved.size }
  desk != job.desk
}

// Takes the claims that have gone longest without being routed, and among those the oldest.
fn Office.model_batch(edit self) {
  behind = List
    .filled_by(@claims.size, at => at)
    .filter(at => @claims[at].follows_rules() and @claims[at].routed_under < @moved.size)
    .sorted_by(at => @claims[at].routed_under)

  for at in behind.first_items(small_batch) {
    if @route(at) { @moved[@moved.size - 1] += 1 }
  }
}

// The activations that have a batch to come, oldest first.
fn Office.unfinished(self) -> List<Int> {
  @state.activations.all()
    .to_list()
    .filter(((_, row)) => row.next_batch_at is not none)
    .map(((number, _)) => number)
}

fn Office.apply(edit self, tx: Tx, step: Step) {
  held = @claims.find_where(job => job.stage == :held)
  match step {
    :activate(draft) => {
      switch_to(edit @state, tx, draft.name, small_batch)
      @active = draft
      @moved.push(0)
      @model_batch()
    }
    :run_newest_batch | :run_oldest_batch => {
      due = @unfinished()
      number = (if step is :run_newest_batch { due.last() } else { due.first() }) else return
      run_batch(edit @state, tx, number, small_batch)
      if number == @moved.size { @model_batch() }
    }
    :file(is_large) => {
      facts = Facts {
        product: "car",
        region: "north",
        amount_cents: if is_large { 1000 } else { 999 },
      }

      id = work.file(edit @state, edit @clerk, "C{@claims.size}", facts)
      @claims.push(ModelClaim {
        id,
        is_large,
        desk: desk_for(@active, is_large),
        routed_under: @moved.size,
      })
    }
    :next(desk) => {
      oldest = @claims.find_where(job => job.stage == :waiting and job.desk == desk)
      expect work.take_next(edit @state, tx, desk.code) == oldest.map(at => @claims[at].id)
      if oldest is some(at) { @claims[at].stage = :held }
    }
    :release => if held is some(at) {
      work.release(edit @state, tx, @claims[at].id)
      @claims[at].stage = :waiting
      if @claims[at].follows_rules() { _ = @route(at) }
    }
    :transfer(desk) => if held is some(at) and @claims[at].desk != desk {
      work.transfer(edit @state, tx, @claims[at].id, desk.code, none)
      @claims[at] = ModelClaim { ..@claims[at], desk, stage: :waiting, was_transferred: true }
    }
    :resolve => if held is some(at) {
      work.resolve(edit @state, tx, @claims[at].id)
      @claims[at].stage = :resolved
    }
    :reopen => if @claims.find_where(job => job.stage == :resolved) is some(at) {
      work.reopen(edit @state, tx, @claims[at].id, none)
      @claims[at].stage = :waiting
      if @claims[at].follows_rules() { _ = @route(at) }
    }
  }
}

// Takes a step as one change, which has to pass the rules and leave the two in agreement.
fn Office.take_step(edit self, step: Step) {
  var tx = match step {
    :activate(_) => tx_for("ada", :analyst)
    :run_newest_batch | :run_oldest_batch => tx_for("")
    else => tx_for("ann")
  }

  before = copy @state
  @apply(tx, step)
  saved_state.run_rules(before, @state, edit tx)
  expect tx.broken_rule is none

  for job in @claims {
    real = @state.jobs.get(job.id) else panic("it was filed")
    expect real.team == job.desk.code
    expect (real.status is :waiting) == (job.stage == :waiting)
    expect (real.holder() == "ann") == (job.stage == :held)
  }

  expect @state.activations.all().values().map(row => row.moved) == @moved
}

// Runs the batches that are left, after which no waiting claim may have been missed.
fn Office.finish(edit self) {
  for _ in 0..@moved.size + @claims.size { @take_step(:run_oldest_batch) }
  expect @unfinished().is_empty()
  for job in @claims.filter(job => job.follows_rules()) {
    expect job.desk == desk_for(@active, job.is_large)
  }
}

fn desks_after(steps: [Step]) -> List<Desk> {
  var office = Office()
  for step in steps { office.take_step(step) }
  office.finish()
  office.claims.map(job => job.desk)
}

test "a second table takes over from one that's still rerouting" {
  expect desks_after([:activate(:all_to_motor), :run_newest_batch, :activate(:split)])
    == [:home, :motor, :home, :motor, :home, :motor, :home]
}

test "a rollback brings back the claims that had already moved" {
  expect desks_after([:activate(:all_to_motor), :run_newest_batch, :activate(:empty)])
    == List.filled(7, Desk.fallback)
}

test "a claim that's taken before its batch stays put, until it's released" {
  taken: List<Step> = [:activate(:all_to_motor), :next(:fallback)]
  expect desks_after(taken) == [:motor, :motor, :fallback, :motor, :motor, :motor, :motor]

  // It's released after the last batch, so no batch will come for it.
  expect desks_after(taken + [:run_newest_batch, :run_newest_batch, :release])
    == List.filled(7, Desk.motor)
}

test "a claim that's reopened during or after an activation follows it, unless it was transferred" {
  batches = List.filled(each(0, 3), Step.run_newest_batch)
  later: List<Step> = [Step.resolve, :activate(:all_to_motor)] + batches + [Step.reopen]
  expect desks_after([Step.next(:fallback)] + later) == List.filled(7, Desk.motor)
  expect desks_after([Step.next(:fallback), :transfer(:home), :next(:home)] + later)
    == [:home, :motor, :motor, :motor, :motor, :motor, :motor]
}

test "activations reach every waiting claim, whatever happens meanwhile" (
  first: Draft,
  steps: Steps,
) {
  _ = desks_after([Step.activate(first)] + steps)
}
