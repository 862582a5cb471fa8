// Compares the dealer with a slow model, written from SPEC.md and NOTES.md. The model has no totals
// or indexes: it goes through every lead to answer each question.

import random
import /dealer { Dealer, NewLead }
import /src/event { Correction, Event, EventKind, Terms }
import /src/lead { Pass }
import /src/ledger { Totals }
import /src/notice { Notice, Refusal }
import /src/statement { Entry, Row, Tally }

type Person = ann | bob | cy
type Area = north | south

table Blank | text: Str {
  empty     | ""
  space     | " "
  mixed     | "\t \n"
  wide      | "\u{3000}"
}

type Number = Int where 0 <= it <= 5

// A step picks a lead by counting back from the newest.
type Step =
  | weigh(Area, Person, Number)
  | set_available(Person, Bool)
  | add(Area, u16)
  | add_owned(Area, u16, Person)
  | add_again(Number)
  // This one counts back from the next lead, so 0 is a new id.
  | add_blank(Number, Blank)
  | assign(Number, Person)
  | assign_blank(Number, Blank)
  | accept(Number, Person)
  | decline(Number, Person)
  | offer_again(Number)
  | disqualify(Number)
  | correct_value(Number, u16)
  | correct_territory(Number, Area)
  | wait(minutes: Number)
  | set_clock_back(minutes: Number)
  | deal(extra_minutes: Number)
  | close_period(Number)
  | restart

const shortest_window = 4m

fn period_name(number: Number) -> Text {
  if number == 0 { "" } else { "month {number}" }
}

type ModelLead {
  id: Text,
  area: Area,
  value: Int,
  owner: Person? = none,
  offer: (Person, Moment)? = none,
  is_disqualified: Bool = false,
  is_stalled: Bool = false,
  passed: Map<Person, Pass> = Map(),
  // These two are empty unless the lead counts as someone's turn. The weights are those of the
  // people who were eligible for its offer, as they were then.
  weights: List<(Person, Int)> = [],
  explanation: Text? = none,
}

fn ModelLead.offered_to(self) -> Person? { @offer.map(offer => offer.0) }

fn ModelLead.end_offer(edit self) { (@offer, @weights, @explanation) = (none, [], none) }

// These are worked out afresh from the lead's latest value.
fn ModelLead.shares(self) -> List<(Person, Int)> {
  if @weights.is_empty() { return [] }
  holder = @owner else @offered_to() else panic("it's someone's turn")
  whole = @value * 1_000_000
  total = @weights.sum(each => each.1)
  shares = @weights.map(((person, weight)) => (person, whole * weight / total))
  shares + [(holder, whole - shares.sum(share => share.1))]
}

type Happening {
  lead: Text,
  area: Area,
  kind: EventKind,
  person: Person?,
  // How many periods had been closed.
  period: Int,
  terms: Terms?,
  correction: Correction?,
  // How each person's totals differed afterward, in the order of `Person.all`.
  changes: List<Totals>,
}

type Model {
  weights: Map<(Area, Person), Int> = Map(),
  away: Map<Person, Bool> = Map(),
  leads: List<ModelLead> = [],
  now: Moment = Moment.epoch(),
  closed_periods: List<Text> = [],
  // How far behind each person was when each period was closed.
  behind_at_close: Map<(Int, Area, Person), Int> = Map(),
  // What each lead was worth then.
  value_at_close: Map<(Int, Text), Int> = Map(),
  diary: List<Happening> = [],
}

// This is called after each thing that happens to a lead.
fn Model.note(
  edit self,
  at: Int,
  kind: EventKind,
  person: Person?,
  take terms: Terms? = none,
  correction: Correction? = none,
) {
  ModelLead { id, area, .. } = copy @leads[at]
  changes = Person.all.map(each => {
    (due, credit, account_credit) = @totals(area, each)
    noted = added_up(@diary.filter(it => it.area == area).map(it => it.changes[Int(each)]))
    Totals {
      fair_share: due - noted.fair_share,
      credit: credit - noted.credit,
      account_credit: account_credit - noted.account_credit,
    }
  })

  @diary.push(Happening {
    lead: id,
    area,
    kind,
    person,
    period: @closed_periods.size,
    terms,
    correction,
    changes,
  })
}

fn added_up(changes: [Totals]) -> Totals {
  Totals {
    fair_share: changes.sum(change => change.fair_share),
    credit: changes.sum(change => change.credit),
    account_credit: changes.sum(change => change.account_credit),
  }
}

// A closed period gives a lead's value at the close, and the open one gives today's.
fn Model.worth(self, id: Text, period: Int) -> Int {
  lead = @leads.first_where(each => each.id == id) else panic("no lead is lost")
  @value_at_close.get((period, id)) else lead.value
}

fn Model.entries_of(self, area: Area, period: Int, person: Person) -> List<Entry> {
  var found = List<Entry>()
  for it in @diary {
    change = it.changes[Int(person)]
    if it.area == area and it.period == period and (it.person == person or change != Totals {}) {
      found.push(Entry {
        lead: it.lead,
        value: @worth(it.lead, period),
        kind: it.kind,
        person: it.person?.name,
        change,
      })
    }
  }

  found
}

fn Model.row(self, area: Area, period: Int, person: Person) -> Row {
  entries = @entries_of(area, period, person)
  changes = entries.map(entry => entry.change)
  var row = Row {
    person: person.name,
    behind_at_start: @behind_at_close.get((period - 1, area, person)) else 0,
    behind_at_end: @behind_at_close.get((period, area, person)) else @behind(area, person),
    added: added_up(changes.map(change => part_above_zero(change, 1))),
    taken_back: added_up(changes.map(change => part_above_zero(change, -1))),
  }

  tally = EventKind.all.map(kind => {
    own = entries.filter(entry => entry.kind == kind and entry.person == person.name)
    Tally { count: own.size, value: own.sum(entry => entry.value) * 1_000_000 }
  })

  edit it = row.events
  (it.offered, it.accepted, it.declined, it.missed) = (tally[0], tally[1], tally[2], tally[3])
  (it.withdrawn, it.assigned, it.disqualified, it.corrected) =
    (tally[4], tally[5], tally[6], tally[7])
  row
}

fn part_above_zero(change: Totals, sign: Int) -> Totals {
  Totals {
    fair_share: max(change.fair_share * sign, 0),
    credit: max(change.credit * sign, 0),
    account_credit: max(change.account_credit * sign, 0),
  }
}

fn Model.history(self, id: Str) -> List<Event> {
  @diary.filter(it => it.lead == id).map(it => {
    Event {
      kind: it.kind,
      person: it.person?.name,
      period: @closed_periods.get(it.period),
      terms: it.terms,
      correction: it.correction,
    }
  })
}

// Counts back through the diary, to the person's last acceptance or decline.
fn Model.missed_in_a_row(self, person: Person) -> Int {
  own = @diary.filter(it => it.person == person)
  answered = own.find_last_where(it => it.kind is :accepted | :declined) else 0
  own[answered..].count(it => it.kind is :missed)
}

fn Model.weight(self, area: Area, person: Person) -> Int { @weights.get((area, person)) else 0 }

fn Model.is_away(self, person: Person) -> Bool { @away.get(person) == true }

fn Model.eligible(self, lead: ModelLead) -> List<Person> {
  Person.all.filter(person => {
    @weight(lead.area, person) > 0 and not @is_away(person) and not lead.passed.has(person)
  })
}

// Returns a fair share, a credit and an account credit, in millionths.
fn Model.totals(self, area: Area, person: Person) -> (Int, Int, Int) {
  var due = 0, by_turn = 0, by_account = 0
  for lead in @leads {
    if lead.area != area { continue }
    for (who, share) in lead.shares() {
      if who == person { due += share }
    }

    if (lead.owner else lead.offered_to()) != person { continue }
    if lead.weights.is_empty() { by_account += lead.value } else { by_turn += lead.value }
  }

  (due, by_turn * 1_000_000, by_account * 1_000_000)
}

// Here and below, a list of notices is what people should be told.
fn Model.deal(edit self, until: Moment) -> List<Notice> {
  var told = List<Notice>()
  for at in 0..@leads.size {
    edit lead = @leads[at]
    (person, deadline) = lead.offer else continue
    if @now < deadline { continue }
    lead.end_offer()
    lead.passed[person] = :missed_deadline
    id = copy lead.id
    @note(at, :missed, person)
    missed_in_a_row = @missed_in_a_row(person)
    notice = Notice.expired(lead: id, person: person.name, missed_in_a_row)
    expect "{notice}".ends_with("({missed_in_a_row} missed in a row)")
    told.push(notice)
  }

  for at in 0..@leads.size { told += @deal_lead(at, until) }

  told
}

fn Model.deal_lead(edit self, at: Int, until: Moment) -> List<Notice> {
  lead = copy @leads[at]
  if lead.is_disqualified or lead.owner is not none or lead.offer is not none { return [] }
  people = @eligible(lead)
  @leads[at].is_stalled = people.is_empty()
  if people.is_empty() {
    return if lead.is_stalled { [] } else { [:stalled(lead: lead.id)] }
  }

  line = people.sorted_by(person => {
    (-@behind(lead.area, person), -@weight(lead.area, person), person.name)
  })

  best = line[0]
  explanation = @explain(lead, line)
  @leads[at].weights = people.map(person => (person, @weight(lead.area, person)))
  @leads[at].offer = (best, until)
  @leads[at].explanation = explanation
  @note(at, :offered, best, Terms { deadline: until, explanation })
  [:offered(lead: lead.id, person: best.name, deadline: until, explanation)]
}

fn Model.behind(self, area: Area, person: Person) -> Int {
  (due, credit, _) = @totals(area, person)
  due - credit
}

// This is called just before the offer is made, so its figures are the ones that decided it.
fn Model.explain(self, lead: ModelLead, line: [Person]) -> Text {
  area = lead.area
  tied = line.filter(person => @behind(area, person) == @behind(area, line[0]))
  reason = if line.size == 1 {
    "as the only eligible person"
  } else if tied.size == 1 {
    "as the eligible person furthest behind"
  } else if tied.count(person => @weight(area, person) == @weight(area, line[0])) == 1 {
    "in a tie that went to the larger weight"
  } else {
    "in a tie that went by name"
  }

  look_alike = line.count(person => {
    in_words(@behind(area, person), places: 2) == in_words(@behind(area, line[0]), places: 2)
  })

  places = if look_alike > tied.size { 6 } else { 2 }
  var text = "{line[0].name} was offered this lead, worth {lead.value}, {reason}."
  for person in line {
    place = in_words(@behind(area, person), places)
    text += "\n- {person.name} (weight {@weight(area, person)}) was {place}"
  }

  for person in Person.all {
    if @weight(area, person) == 0 or line.has(person) { continue }
    text += "\n- {person.name} " + match lead.passed.get(person) {
      _ if @is_away(person) => "was away"
      some(:declined) => "had declined it"
      some(:missed_deadline) => "had missed its deadline"
      none => panic("they'd be in line")
    }
  }

  text
}

fn in_words(behind: Int, places: Int) -> Text {
  if behind == 0 { return "level" }
  side = if behind > 0 { "behind" } else { "ahead" }
  if places == 6 {
    return "{behind.abs() / 1_000_000}.{(behind.abs() % 1_000_000).zero_pad(6)} {side}"
  }

  cents = (behind.abs() + 5_000) / 10_000
  if cents == 0 { return "less than 0.01 {side}" }
  "{cents / 100}.{(cents % 100).zero_pad(2)} {side}"
}

fn Model.follow_roster(edit self) -> List<Notice> {
  var told = List<Notice>()
  for at in 0..@leads.size {
    people = @eligible(@leads[at])
    edit lead = @leads[at]
    if not people.is_empty() { lead.is_stalled = false }
    if lead.offered_to() is some(person) and not people.has(person) {
      lead.end_offer()
      told.push(:withdrawn(lead: lead.id, person: person.name))
      @note(at, :withdrawn, person)
    }
  }

  told
}

fn Model.id(self, back: Number) -> Text { "{@leads.size - 1 - back}" }

// Returns a lead's position, unless it's unknown or disqualified.
fn Model.live(self, back: Number) -> Int fails Refusal {
  at = @leads.find_where(lead => lead.id == @id(back)) else fail :unknown_lead
  if @leads[at].is_disqualified { fail :already_disqualified }
  at
}

fn Model.unowned(self, back: Number) -> Int fails Refusal {
  at = @live(back)
  if @leads[at].owner is some(owner) { fail :already_owned(owner: owner.name) }
  at
}

fn Model.assigned(self, back: Number, owner: Person) -> Notice {
  :assigned(lead: @id(back), owner: owner.name, is_away: @is_away(owner))
}

fn Model.add_lead(edit self, area: Area, value: Int, owner: Person?) -> List<Notice> {
  @leads.push(ModelLead { id: "{@leads.size}", area, value, owner })
  person = owner else return []
  @note(@leads.size - 1, :assigned, person)
  [@assigned(0, person)]
}

fn Model.assign(edit self, back: Number, owner: Person) -> List<Notice> fails Refusal {
  at = @unowned(back)
  holder = @leads[at].offered_to()
  var told = List<Notice>()
  if holder is some(person) and person != owner {
    @leads[at].end_offer()
    told.push(:withdrawn(lead: @id(back), person: person.name))
    @note(at, :withdrawn, person)
  }

  edit lead = @leads[at]
  (lead.owner, lead.offer, lead.is_stalled) = (owner, none, false)
  @note(at, if holder == owner { :accepted } else { :assigned }, owner)
  told + [@assigned(back, owner)]
}

fn Model.accept(edit self, back: Number, person: Person) fails Refusal {
  at = @unowned(back)
  (holder, deadline) = @leads[at].offer else fail :no_open_offer
  if holder != person { fail :no_open_offer }
  if @now >= deadline { fail :too_late(deadline) }
  edit lead = @leads[at]
  (lead.owner, lead.offer) = (person, none)
  @note(at, :accepted, person)
}

fn Model.decline(edit self, back: Number, person: Person) fails Refusal {
  at = @unowned(back)
  edit lead = @leads[at]
  if lead.offered_to() != person { fail :no_open_offer }
  lead.end_offer()
  lead.passed[person] = :declined
  @note(at, :declined, person)
}

fn Model.offer_again(edit self, back: Number) fails Refusal {
  edit lead = @leads[@live(back)]
  if not lead.is_stalled { fail :not_stalled }
  (lead.is_stalled, lead.passed) = (false, Map())
}

fn Model.disqualify(edit self, back: Number) -> List<Notice> fails Refusal {
  at = @live(back)
  edit lead = @leads[at]
  holder = lead.owner else lead.offered_to()
  lead.end_offer()
  (lead.owner, lead.is_disqualified, lead.is_stalled) = (none, true, false)
  @note(at, :disqualified, holder)
  person = holder else return []
  [:disqualified(lead: @id(back), person: person.name)]
}

fn Model.correct_value(edit self, back: Number, new_value: Int) fails Refusal {
  at = @live(back)
  was = copy @leads[at]
  if was.value == new_value { return }
  @leads[at].value = new_value
  correction = Correction { old_value: was.value, new_value }
  @note(at, :corrected, was.owner else was.offered_to(), correction: correction)
}

fn Model.correct_territory(edit self, back: Number, area: Area) fails Refusal {
  edit lead = @leads[@unowned(back)]
  if lead.offered_to() is some(person) { fail :on_offer(person: person.name) }
  if lead.area != area { (lead.area, lead.is_stalled) = (area, false) }
}

fn Model.close_period(edit self, number: Number) fails Refusal {
  if number == 0 { fail :empty_period_name }
  if @closed_periods.has(period_name(number)) { fail :duplicate_period }
  period = @closed_periods.size
  for area in Area.all {
    for person in Person.all {
      @behind_at_close[(period, area, person)] = @behind(area, person)
    }
  }

  for lead in @leads { @value_at_close[(period, lead.id)] = lead.value }
  @closed_periods.push(period_name(number))
}

fn Model.step(edit self, step: Step) -> List<Notice> fails Refusal {
  match step {
    :weigh(area, person, weight) => {
      @weights[(area, person)] = weight
      return @follow_roster()
    }
    :set_available(person, is_available) => {
      @away[person] = not is_available
      return @follow_roster()
    }
    :add(area, value) => return @add_lead(area, value, none)
    :add_owned(area, value, owner) => return @add_lead(area, value, owner)
    :add_again(back) => if back < @leads.size { fail :duplicate_lead }
    :add_blank(..) | :assign_blank(..) => fail :blank_owner
    :assign(back, owner) => return @assign(back, owner)
    :accept(back, person) => @accept(back, person)
    :decline(back, person) => @decline(back, person)
    :offer_again(back) => @offer_again(back)
    :disqualify(back) => return @disqualify(back)
    :correct_value(back, value) => @correct_value(back, value)
    :correct_territory(back, area) => @correct_territory(back, area)
    :wait(minutes) => @now += 1m * minutes
    :set_clock_back(minutes) => @now -= 1m * minutes
    :deal(extra_minutes) => return @deal(@now + shortest_window + 1m * extra_minutes)
    :close_period(number) => @close_period(number)
    :restart => {}
  }

  []
}

// The model only supplies the time and the ids.
fn perform(edit dealer: Dealer, model: Model, step: Step) -> List<Notice> {
  id = "{model.leads.size}"
  match step {
    :weigh(area, person, weight) => return dealer.set_weight(area.name, person.name, u32(weight))
    :set_available(person, is_available) => return dealer.set_available(person.name, is_available)
    :add(area, value) => {
      return dealer.add_lead(NewLead { id, territory: area.name, value, account_owner: none })
    }
    :add_owned(area, value, owner) => {
      return dealer.add_lead(NewLead { id, territory: area.name, value, account_owner: owner.name })
    }
    :add_again(back) => if back < model.leads.size {
      again = NewLead { id: model.id(back), territory: "west", value: 7, account_owner: "ann" }
      return dealer.add_lead(again)
    }
    :add_blank(back, owner) => {
      lead = "{model.leads.size - back}"
      return dealer.add_lead(NewLead {
        id: lead,
        territory: "north",
        value: 7,
        account_owner: owner.text,
      })
    }
    :assign(back, owner) => return dealer.assign(model.id(back), owner.name)
    :assign_blank(back, owner) => return dealer.assign(model.id(back), owner.text)
    :accept(back, person) => dealer.accept(model.id(back), person.name, model.now)
    :decline(back, person) => dealer.decline(model.id(back), person.name)
    :offer_again(back) => dealer.offer_again(model.id(back))
    :disqualify(back) => return dealer.disqualify(model.id(back))
    :correct_value(back, value) => dealer.correct_value(model.id(back), value)
    :correct_territory(back, area) => dealer.correct_territory(model.id(back), area.name)
    :wait(_) | :set_clock_back(_) => {}
    :deal(extra_minutes) => return dealer.deal(model.now, shortest_window + 1m * extra_minutes)
    :close_period(number) => dealer.close_period(period_name(number))
    :restart => dealer = Dealer.restore(dealer.save()) catch e { panic("can't restore: {e}") }
  }

  []
}

type Outcome = told(List<Notice>) | refused(Refusal)

// Returns all that the dealer said, in words.
fn compare(steps: [Step]) -> Text {
  var dealer = Dealer.new(), model = Model {}, said = ""
  for step in steps {
    before = dealer.save()
    outcome = Outcome.told(perform(edit dealer, model, step)) catch e { :refused(e) }
    expected = Outcome.told(model.step(step)) catch e { :refused(e) }
    expect outcome == expected
    match outcome {
      :told(notices) => for notice in notices {
        said += if notice is :offered(_, _, _, explanation) { explanation } else { "{notice}" }
      }
      :refused(refusal) => {
        expect dealer.save() == before
        said += "{refusal}"
      }
    }

    expect dealer.next_deadline() == model.leads.filter_map(lead => lead.offer?.1).min()
    expect dealer.closed_periods() == model.closed_periods
    expect dealer.stalled_leads()
      == model.leads.filter(lead => lead.is_stalled).filter_map(lead => dealer.lead(lead.id))
    for lead in model.leads {
      compare_lead(dealer, lead)
      expect dealer.history(lead.id) == model.history(lead.id)
    }

    for area in Area.all {
      compare_standings(dealer, model, area)
      for period in 0..=model.closed_periods.size { compare_period(dealer, model, area, period) }
    }
  }

  said
}

fn compare_lead(dealer: Dealer, expected: ModelLead) {
  lead = dealer.lead(expected.id) else panic("no lead is lost")
  expect lead.value == expected.value and lead.territory == expected.area.name
  expect lead.owner() == expected.owner?.name
  expect lead.open_offer()?.person == expected.offered_to()?.name
  expect (lead.status is :stalled) == expected.is_stalled
  expect lead.passes.size == expected.passed.size
  for person, pass in expected.passed { expect lead.passes.get(person.name) == pass }
  expect dealer.explanation(expected.id) == expected.explanation
}

fn compare_standings(dealer: Dealer, model: Model, area: Area) {
  rows = dealer.standings(area.name)
  expect rows.sum(row => row.behind) == 0

  people = Person.all.filter(person => {
    model.weight(area, person) > 0 or model.totals(area, person) != (0, 0, 0)
  })

  expect rows.map(row => row.person[..]) == people.map(person => person.name)
  for at, row in rows {
    expect (Int(row.totals.fair_share), Int(row.totals.credit), Int(row.totals.account_credit))
      == model.totals(area, people[at])
    expect Int(row.behind) == model.behind(area, people[at])
    expect Int(row.weight) == model.weight(area, people[at])
    expect row.is_away == model.is_away(people[at])
  }
}

fn compare_period(dealer: Dealer, model: Model, area: Area, period: Int) {
  name: Text? = model.closed_periods.get(period)
  rows = Person.all.map(person => model.row(area, period, person))
  expect dealer.statement(area.name, name) == rows.filter(row => row != Row { person: row.person })
  for person in Person.all {
    expect dealer.entries(area.name, name, person.name) == model.entries_of(area, period, person)
  }
}

test "the dealer agrees with the model" (steps: List<Step>) { _ = compare(steps) }

// Generated lists are short, and seldom answer an offer. These runs are long, and mostly do.
test "the dealer agrees with the model over a busy month" { _ = compare(busy_month(each(0..20))) }

// Agreeing with the model says nothing about a case that never came up.
test "the busy months have every kind of reason, notice and refusal" {
  said = [0, 1, 2, 3, 4].map(seed => compare(busy_month(seed))).join("")
  for phrase in [
    "only eligible person",
    "furthest behind",
    "the larger weight",
    "went by name",
    "was level",
    " behind\n",
    " ahead\n",
    "was away",
    "had declined it",
    "had missed its deadline",
    "but is away",
    "nobody is eligible",
    "who missed the deadline",
    "(4 missed in a row)",
    "credit is reversed",
    "no such lead",
    "already been reported",
    "isn't on offer",
    "offer ended at",
    "already belongs to",
    "has been disqualified",
    "isn't stalled",
    "the lead is on offer to",
    "a period needs a name",
    "that isn't blank",
    "already been closed",
  ] {
    expect (phrase, said.contains(phrase)) == (phrase, true)
  }
}

fn busy_month(seed: Int) -> List<Step> {
  var rng = random.new(seed)
  List.filled_by(440, _ => busy_step(edit rng))
}

fn busy_step(edit rng: random.Rng) -> Step {
  area = Area.all[rng.below(2)]
  person = Person.all[rng.below(3)]
  back = rng.below(4)
  value = u16([0, 1, 100, 100, 7000][rng.below(5)])
  blank = Blank.all[rng.below(4)]
  match rng.below(44) {
    0..=2 => :weigh(area, person, rng.below(4))
    3..=4 => :set_available(person, rng.below(3) > 0)
    5..=7 => :add(area, value)
    8 => if rng.below(2) == 0 { :add_owned(area, value, person) } else { :assign(back, person) }
    9..=14 => :accept(back, person)
    15..=19 => :decline(back, person)
    20..=22 => :offer_again(back)
    23 => :disqualify(back)
    24..=26 => :wait(minutes: rng.below(6))
    27 => :restart
    28 => if rng.below(2) == 0 { :add_again(back) } else { :set_clock_back(minutes: back) }
    29 => :close_period(rng.below(6))
    30..=33 => :correct_value(rng.below(6), value)
    34..=36 => :correct_territory(back, area)
    37 => if rng.below(2) == 0 { :add_blank(back % 2, blank) } else { :assign_blank(back, blank) }
    else => :deal(extra_minutes: rng.below(5))
  }
}
