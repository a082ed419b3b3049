// A slow model that follows a desk round by round, and says which notices, calls and cancellations
// the rules allow. It's written from README.md and NOTES.md, and calls none of the desk's helpers.
// It takes the keys and the learned delays as they come, and checks what's done with them.
import json
import ./applications { Application, Departure }
import ./checks { Judgment, Reply }
import ./effects { Expiry, Request }
import ./memory { Memory }
import ./notices { Notice }
import ./policies { Policy }
import ./rehearsal { Round }
import ./requirements { Alternative, Requirement }
import ./roster
import ./services

data Receipt { request: Request, judgment: Judgment, at: Moment }

fn Receipt.arrived_lapsed(self) -> Bool { @judgment.valid_until is some(end) and end <= @at }

fn Receipt.is_a_pass(self) -> Bool { @judgment.has_passed and not @arrived_lapsed() }

// The requirements that an approval was given under, and when each of its passes ends.
data Footing { requirements: List<Requirement>, ends: Map<Text, Moment> }

// No story lasts until then.
const never_ends = Moment.from_seconds(4_000_000_000)

// Tries each moment at which a pass ends, for the first that leaves a requirement unmet.
fn Footing.holds_until(self, vehicle: Str, now: Moment) -> Moment {
  moments = @ends.values().filter(end => end > now) + [now]
  moments.sorted().first_where(at => not @requirements.all(requirement => {
    requirement.any_of.any(way => {
      (way.vehicles == [] or way.vehicles.has(vehicle))
        and way.checks.all(name => @ends.get(name) is some(end) and at < end)
    })
  })) else never_ends
}

// An approval, whether its end has been announced, and what has become of its renewal.
data Badge {
  id: Text,
  vehicle: Text,
  given_until: Moment?,
  until: Moment?,
  footing: Footing,
  has_lapsed: Bool = false,
  has_failed: Bool = false,
  is_stopped: Bool = false,
}

// `troubles` has when each check's latest try ended, if that came to nothing, and `tries` counts
// those. `bought` has the results that came for this submission or renewal, and haven't ended.
// `outlasting` is the time that a renewal's passes have to outlast, while one is under way.
data Account {
  application: Application,
  due: Moment,
  is_waiting: Bool = false,
  is_delayed: Bool = false,
  receipts: Map<Text, Receipt> = Map(),
  troubles: Map<Text, Moment> = Map(),
  tries: Map<Text, Int> = Map(),
  bought: Set<Text> = Set(),
  badge: Badge? = none,
  outlasting: Moment? = none,
}

data Tally { calls: Int = 0, cents: Int = 0, passes: Int = 0, failures: Int = 0 }

// What a service is asked.
data Topic { applicant: Text, check: Text, documents: List<(Text, Text)> }

fn topic_of(request: Request) -> Topic {
  documents = request.inputs.map((name, reference) => (name, reference)).sorted()
  Topic { applicant: request.applicant, check: request.check, documents }
}

// The keys that the services have seen. `unanswered` has the last one for each topic, until an
// answer comes.
type KeyBook { first_sent: Map<Text, Moment> = Map(), unanswered: Map<Topic, Text> = Map() }

// A service can't replay an answer that the worker has had, or one that's a day old. Nor can it
// charge twice in a day for one that the worker hasn't had.
fn KeyBook.note_call(edit self, request: Request, now: Moment) {
  key = services.idempotency_key(request)
  if @unanswered.get(topic_of(request)) is some(last) and now - @first_sent[last] < 24h {
    expect key == last
  } else {
    expect not @first_sent.has(key)
    @first_sent[key] = now
    @unanswered[topic_of(request)] = key
  }
}

type Line = submission(Application) | departure(Departure)

// `calls` are the ones under way. `told` and `canceled` are what this round should come to. `lines`
// has all that ever came, in order, even from couriers who have left.
pub type Audit {
  policy: Policy,
  accounts: Map<Text, Account> = Map(),
  lines: List<Line> = [],
  calls: Map<Int, Request> = Map(),
  ids: Set<Int> = Set(),
  tallies: Map<Text, Tally> = Map(),
  keys: KeyBook = KeyBook {},
  unanswered_in_a_row: Map<Text, Int> = Map(),
  input_ended_at: Moment? = none,
  told: List<Text> = [],
  canceled: List<Int> = [],
}

pub fn Audit.new(policy: Policy) -> Audit { Audit { policy } }

pub fn Audit.waiting(self) -> Int { @accounts.count((_, account) => account.is_waiting) }

pub fn Audit.renewing(self) -> Int {
  @accounts.count((_, account) => account.outlasting is not none)
}

pub fn Audit.note_end_of_input(edit self, at: Moment) { @input_ended_at = at }

pub fn Audit.note_restart(edit self, policy: Policy) {
  self = Audit { policy, accounts: @accounts, lines: @lines, tallies: @tallies, keys: @keys }

  for applicant in @accounts.keys() {
    @accounts[applicant].troubles.clear()
    @accounts[applicant].forget_tries()
  }
}

pub fn Audit.expect_records(self, memory: Memory) {
  expect memory.files.keys().sorted() == @accounts.keys().sorted()
  for check, tally in @tallies {
    record = memory.records[check]
    expect (record.calls, record.spent_cents) == (tally.calls, tally.cents)
    expect (record.passes, record.failures) == (tally.passes, tally.failures)
  }
}

pub fn Audit.expect_roster(self, memory: Memory, now: Moment) {
  var lines = ""
  for applicant in @accounts.keys().sorted() {
    badge = @accounts[applicant].badge else continue
    if badge.until is some(end) and end <= now { continue }
    line =
      json.object().put("applicant", applicant).put("id", badge.id).put("vehicle", badge.vehicle)
    lines.add(
      if badge.until is some(end) { line.put("until", end).finish() } else { line.finish() }
    )
    lines.add("\n")
  }

  expect roster.render(@policy, memory, now) == lines
}

// ## What's known of an applicant

fn is_outdated(request: Request, application: Application) -> Bool {
  request.inputs.any((name, reference) => application.documents.get(name) != reference)
}

// Returns whether a check counts as passed, or none if it would take a call to find out.
fn Account.standing(self, name: Str, policy: Policy, now: Moment) -> Bool? {
  check = policy.checks[name]
  documents = @application.documents
  if check.reads.any(document => not documents.has(document)) { return false }

  receipt = try @receipts.get(name)
  if check.reads.any(document => not receipt.request.inputs.has(document)) { return none }
  if check.valid_for is some(span) and receipt.at + span <= now { return none }
  if receipt.judgment.valid_until is some(end) and receipt.at < end <= now { return none }
  receipt.is_a_pass()
}

// The same, by the stricter rules of a renewal if one is under way.
fn Account.counts_as(self, name: Str, policy: Policy, now: Moment) -> Bool? {
  if @outlasting is some(until)
      and @receipts.get(name) is some(receipt)
      and @standing(name, policy, receipt.at) == true {
    if receipt.judgment.valid_until is some(end) and end <= until { return false }
    return @standing(name, policy, max(now, until))
  }

  @standing(name, policy, now)
}

// `answer` is whether they qualify, if that's sure. `open` has the checks that could change it.
data Prospects { answer: Bool?, open: List<Text> }

// Tries every way that the unknown checks could turn out.
fn Account.prospects(self, policy: Policy, now: Moment) -> Prospects {
  passed = policy.checks.keys().filter(name => @counts_as(name, policy, now) == true)
  unknown = policy.checks.keys().filter(name => @counts_as(name, policy, now) is none)
  qualifies = List.filled_by(1 << unknown.size, bits => {
    policy.requirements.all(requirement => requirement.any_of.any(way => {
      (way.vehicles == [] or way.vehicles.has(@application.vehicle)) and way.checks.all(name => {
        passed.has(name) or (unknown.find(name) is some(i) and (bits >> i) % 2 == 1)
      })
    }))
  })

  var open = List<Text>()
  for i, name in unknown {
    for bits in 0..qualifies.size {
      if qualifies[bits] != qualifies[bits ^ (1 << i)] { open.push_unique(name) }
    }
  }

  Prospects { answer: if open.is_empty() { qualifies[0] } else { none }, open: open.sorted() }
}

// Tries each moment at which a pass could end, for the first that leaves a requirement unmet.
fn Account.covered_until(self, policy: Policy, now: Moment) -> Moment? {
  var moments: List<Moment> = [now]
  for name, receipt in @receipts {
    if receipt.judgment.valid_until is some(end) { moments.push(end) }
    if policy.checks[name].valid_for is some(span) { moments.push(receipt.at + span) }
  }

  moments.sorted().first_where(
    at => at >= now and not policy.requirements.all(requirement => {
      requirement.any_of.any(way => {
        (way.vehicles == [] or way.vehicles.has(@application.vehicle))
          and way.checks.all(name => @standing(name, policy, at) == true)
      })
    })
  )
}

// ## Following a round

// A renewal has no promise.
fn Account.is_promised(self, now: Moment) -> Bool { @is_waiting and now < @due }

fn Account.label(self) -> Text { "{@application.id} {@application.applicant}" }

fn shown(until: Moment?) -> Text { until.map(end => "{end}") else "for ever" }

fn summary(notice: Notice) -> Text {
  match notice {
    :received(to) => "received {to.id} {to.applicant} {to.answer_by}"
    :delayed(to) => "delayed {to.id} {to.applicant} {to.waiting_for.sorted()}"
    :approved(to) => "approved {to.id} {to.applicant} {shown(to.until)}"
    :replaced(to) => "replaced {to.id} {to.applicant}"
    :renewed(to) => "renewed {to.id} {to.applicant} {shown(to.until)}"
    :renewal_failed(to) => {
      expect not to.fixes.is_empty()
      "renewal_failed {to.id} {to.applicant} {shown(to.until)}"
    }
    :lapsed(to) => "lapsed {to.id} {to.applicant}"
    :left(to) => "left {to.id} {to.applicant}"
    :invalid(_) => "invalid"
    :needs_fix(to) => {
      expect to.fixes.all(fix => fix.any_of.all(remedy => not remedy.message.is_blank()))
      "needs_fix {to.id} {to.applicant}"
    }
  }
}

fn Audit.cancel_where(edit self, applicant: Str, is_unwanted: fn(Request) -> Bool) {
  for call in @calls.values() {
    if call.applicant == applicant and is_unwanted(call) {
      @calls.swap_remove(call.id)
      @canceled.push(call.id)
    }
  }
}

// No line undoes a submission that first came after it did.
fn Audit.is_old(self, line: Line, applicant: Str) -> Bool {
  @accounts.get(applicant) is some(account)
    and @lines.find(line) is some(came)
    and @lines.find(:submission(account.application)) is some(latest_came)
    and came < latest_came
}

fn Audit.note_submission(edit self, application: Application, at: Moment) {
  if @is_old(:submission(application), application.applicant) {
    return @told.push("replaced {application.id} {application.applicant}")
  }

  @lines.push(:submission(application))
  edit account = @accounts.get_or_insert(application.applicant, Account { application, due: at })
  if account.application != application and edit account.badge is some(badge) {
    badge = Badge { ..badge, has_failed: false, is_stopped: true }
  }

  if not account.is_waiting or account.application != application {
    if account.is_waiting { @told.push("replaced {account.label()}") }
    var receipts = account.receipts
    receipts.retain((_, receipt) => not is_outdated(receipt.request, application))
    account = Account {
      application,
      due: at + @policy.promise,
      is_waiting: true,
      receipts,
      badge: account.badge,
    }
  }

  @told.push("received {account.label()} {account.due}")
  @cancel_where(application.applicant, call => is_outdated(call, application))
}

// Their results and keys go with them, and what was spent on them stays.
fn Audit.note_departure(edit self, departure: Departure) {
  if @is_old(:departure(departure), departure.applicant) {
    return @told.push("replaced {departure.id} {departure.applicant}")
  }

  @lines.push(:departure(departure))
  if @accounts.swap_remove(departure.applicant) is some(account) and account.is_waiting {
    @told.push("replaced {account.label()}")
  }

  @told.push("left {departure.id} {departure.applicant}")
  @cancel_where(departure.applicant, _ => true)
  @keys.unanswered.retain((topic, _) => topic.applicant != departure.applicant)
}

// Returns what an approval that was given now would rest on.
fn Account.footing(self, policy: Policy, now: Moment) -> Footing {
  ends = Map.of(policy.checks.keys(), name => {
    only_this = Requirement { name, any_of: [Alternative { checks: [name] }] }
    (name, @covered_until(Policy { ..policy, requirements: [only_this] }, now) else never_ends)
  })

  Footing { requirements: policy.requirements, ends }
}

// A standing approval follows its passes, by the requirements that it was given under, up to the
// end that it was given. It goes over to the current ones if they'd have it last longer.
fn Account.take_receipt(edit self, receipt: Receipt, policy: Policy) {
  name = receipt.request.check
  @receipts[name] = receipt
  badge = @badge else return
  if badge.has_failed or badge.is_stopped or badge.has_lapsed { return }
  if badge.until is some(end) and end <= receipt.at { return }

  current = @footing(policy, receipt.at)
  var own = badge.footing
  own.ends[name] = current.ends[name]
  [by_own, by_current] = [own, current].map(footing => {
    min(footing.holds_until(badge.vehicle, receipt.at), badge.given_until else never_ends)
  }) else panic("there are two")

  until = max(by_own, by_current)
  @badge = Badge {
    ..badge,
    until: if until == never_ends { none } else { until },
    footing: if by_current > by_own { current } else { own },
  }
}

fn Account.note_trouble(edit self, check: Str, at: Moment) {
  @troubles[check] = at
  @tries.increment(check)
}

fn Account.forget_tries(edit self) {
  @tries.clear()
  @bought.clear()
}

// A result that ends while it's still needed is a try with no answer. Returns those.
fn Audit.review_results(edit self, applicant: Str, open: [Text], round: Round) -> List<Expiry> {
  edit account = @accounts[applicant]
  may_be_left = @input_ended_at is not none
    and not account.is_promised(round.at)
    and account.tries.any((_, tries) => tries >= 3)
  var expiries = List<Expiry>()
  for name in account.bought.keys() {
    receipt = account.receipts[name]
    ends = [
      if receipt.arrived_lapsed() { none } else { receipt.judgment.valid_until },
      @policy.checks[name].valid_for.map(span => receipt.at + span),
    ]
    end = ends.filter_map(each => each).min() else continue
    if round.at < end { continue }

    // Nobody has to look at what's left for the next run.
    expiry = Expiry { applicant, check: name }
    if may_be_left and not round.effects.expiries.has(expiry) { continue }

    account.bought.swap_remove(name)
    if open.has(name) {
      account.note_trouble(name, end)
      expiries.push(expiry)
    }
  }

  expiries
}

fn Audit.note_reply(edit self, id: Int, reply: Reply, at: Moment) {
  request = @calls.swap_remove(id) else return
  edit account = @accounts[request.applicant]
  if reply is :judged(judgment) {
    receipt = Receipt { request, judgment, at }
    edit tally = @tallies[request.check]
    if receipt.is_a_pass() { tally.passes += 1 } else { tally.failures += 1 }
    account.take_receipt(receipt, @policy)
    account.troubles.swap_remove(request.check)
    account.bought.add(request.check)
    @unanswered_in_a_row.swap_remove(request.check)
    @keys.unanswered.swap_remove(topic_of(request))
  } else {
    account.note_trouble(request.check, at)
    @unanswered_in_a_row.increment(request.check)
  }
}

fn Account.approve(edit self, until: Moment?, policy: Policy, now: Moment) {
  footing = @footing(policy, now)
  @badge = Badge {
    id: @application.id,
    vehicle: @application.vehicle,
    given_until: until,
    until,
    footing,
  }
}

// Returns the checks that the applicant is still waiting for.
fn Audit.review(edit self, applicant: Str, now: Moment) -> List<Text> {
  edit account = @accounts[applicant]
  account.outlasting = none
  if @policy.renew_before is not none and edit account.badge is some(badge) {
    if badge.until is some(end) and end <= now and not badge.has_lapsed {
      @told.push("lapsed {badge.id} {applicant}")
      badge.has_lapsed = true
    }
  }

  var open = if account.is_waiting { @review_application(applicant, now) } else { [] }
  if not @accounts[applicant].is_waiting { open = @review_renewal(applicant, now) }
  if open.is_empty() { @accounts[applicant].forget_tries() }
  @cancel_where(applicant, call => not open.has(call.check))
  open
}

fn Audit.review_application(edit self, applicant: Str, now: Moment) -> List<Text> {
  edit account = @accounts[applicant]
  Prospects { answer, open } = account.prospects(@policy, now)
  if answer == true {
    until = account.covered_until(@policy, now)
    @told.push("approved {account.label()} {shown(until)}")
    if not (account.badge is some(badge) and badge.has_failed and badge.until == until) {
      account.approve(until, @policy, now)
    }
  } else if answer == false {
    @told.push("needs_fix {account.label()}")
  } else if now >= account.due and not account.is_delayed {
    @told.push("delayed {account.label()} {open}")
    account.is_delayed = true
  }

  account.is_waiting = answer is none
  if not account.is_waiting { account.forget_tries() }
  open
}

fn Audit.review_renewal(edit self, applicant: Str, now: Moment) -> List<Text> {
  edit account = @accounts[applicant]
  account.outlasting = none
  lead = @policy.renew_before else return []
  badge = account.badge else return []
  end = badge.given_until else return []
  if badge.has_failed or badge.is_stopped or now + lead < end { return [] }
  if @input_ended_at is some(at) and at + lead < end { return [] }

  account.outlasting = end
  Prospects { answer, open } = account.prospects(@policy, now)
  if answer is none { return open }

  // A renewal that follows at once carries on with the checks that are resting.
  for check in replace(edit account.bought, Set()) { account.tries.swap_remove(check) }
  if answer == true {
    until = account.covered_until(@policy, now)
    @told.push("renewed {account.label()} {shown(until)}")
    account.approve(until, @policy, now)
  } else {
    @told.push("renewal_failed {account.label()} {shown(badge.until)}")
    account.badge = Badge { ..badge, has_failed: true }
  }

  @review_renewal(applicant, now)
}

fn Audit.has_room(self, check: Str) -> Bool {
  @calls.count((_, call) => call.check == check) < @policy.checks[check].max_calls
}

fn Audit.calls_for(self, applicant: Str) -> List<Text> {
  @calls.values().filter(call => call.applicant == applicant).map(call => call.check)
}

fn Audit.note_call(edit self, request: Request, open: [Text], round: Round) {
  // Nothing is bought that's pointless, on file or already on its way.
  expect open.has(request.check) and not @calls_for(request.applicant).has(request.check)
  expect @has_room(request.check) and not @ids.has(request.id)

  // A check rests after each try that came to nothing, for twice as long each time.
  account = @accounts[request.applicant]
  if account.tries.get(request.check) is some(tries)
      and account.troubles.get(request.check) is some(at) {
    expect round.at >= at + min(1s * (1 << min(tries - 1, 9)), 5m)
  }

  // It goes beside another only while the promise stands, and could be missed otherwise, by the
  // delays that are known as it's sent.
  in_turn = open.sum(check => round.records[check].allowance(@policy.checks[check].timeout).ms())
  expect @calls_for(request.applicant).is_empty()
    or (account.is_promised(round.at) and account.due - round.at <= Duration.from_ms(in_turn))

  documents = account.application.documents
  expect request.inputs
    == Map.of(@policy.checks[request.check].reads, name => (name, documents[name]))

  @keys.note_call(request, round.at)
  @calls[request.id] = request
  @ids.add(request.id)
  edit tally = @tallies.get_or_insert(request.check, Tally {})
  tally.calls += 1
  tally.cents += @policy.checks[request.check].price
}

fn Audit.is_hanging(self, check: Str) -> Bool {
  (@unanswered_in_a_row.get(check) else 0) >= max(@policy.checks[check].max_calls, 3)
}

// While the promise stands, a check that takes longer than all of it is a last resort. It goes
// alone, and only if each quicker one is resting or hanging.
fn Audit.expect_no_vain_hurry(self, request: Request, open: [Text], round: Round) {
  account = @accounts[request.applicant]
  too_slow = open.filter(check => {
    round.records[check].typical_delay(@policy.checks[check].timeout) is some(delay)
      and delay > @policy.promise
  })

  if not account.is_promised(round.at) or not too_slow.has(request.check) { return }
  expect @calls_for(request.applicant) == [request.check]
  expect open.all(check => {
    too_slow.has(check)
      or @is_hanging(check)
      or (account.troubles.get(check) is some(at) and round.at < at + 5m)
  })
}

// An application or a renewal is idle only while a service that it needs is full or resting, or
// once it's late and has been left for the next run.
fn Audit.expect_progress(self, applicant: Str, open: [Text], now: Moment) {
  if open.is_empty() or not @calls_for(applicant).is_empty() { return }
  account = @accounts[applicant]
  may_be_left = @input_ended_at is not none and not account.is_promised(now)
  resting = open.filter(check => {
    account.troubles.get(check) is some(at) and (now < at + 5m or may_be_left)
  })

  expect not resting.is_empty() or open.any(check => not @has_room(check))

  // The checks that an expiry opens during the wait needn't start until the wait is over.
  if account.receipts.any((check, _) => account.counts_as(check, @policy, now) is none) { return }

  // Only the line for a service that's answering is worth leaving another such service idle.
  answering = open.filter(check => not @is_hanging(check))
  expect answering.any(check => not @has_room(check)) or answering.all(check => resting.has(check))
}

pub fn Audit.follow(edit self, round: Round) {
  for event in round.events {
    match event {
      :submitted(application, at) => @note_submission(application, at)
      :left(departure) => @note_departure(departure)
      :replied(id, reply, at) => @note_reply(id, reply, at)
    }
  }

  var open = Map<Text, List<Text>>(), expiries = List<Expiry>()
  for applicant in @accounts.keys() {
    open[applicant] = @review(applicant, round.at)
    expiries.append(@review_results(applicant, open[applicant], round))
  }

  expect Set.of(round.effects.expiries) == Set.of(expiries)
  expect round.effects.notices.map(summary).sorted() == replace(edit @told, []).sorted()
  expect round.effects.canceled.sorted() == replace(edit @canceled, []).sorted()

  // Applications go ahead of renewals, so a renewal's call in this round is no reason to be idle.
  for is_application in [true, false] {
    group = open.keys().filter(applicant => @accounts[applicant].is_waiting == is_application)
    requests = round.effects.requests.filter(request => group.has(request.applicant))
    for request in requests { @note_call(request, open[request.applicant], round) }
    for request in requests {
      @expect_no_vain_hurry(request, open[request.applicant], round)
    }

    for applicant in group { @expect_progress(applicant, open[applicant], round.at) }
  }
}
