// Compares the dealer with a slow model, written from SPEC.md and NOTES.md. The model has no totals
// or indexes: it goes through every lead to answer each question.

import random
import /dealer { Dealer, NewLead }
import /src/notice { Notice }

type Person = ann | bob | cy
type Area = north | south
type Number = Int where 0 <= it <= 5

// A step picks a lead by counting back from the newest.
type Step =
  | weigh(Area, Person, Number)
  | set_available(Person, Bool)
  | add(Area, u16)
  | add_owned(Area, u16, Person)
  | assign(Number, Person)
  | accept(Number, Person)
  | decline(Number, Person)
  | offer_again(Number)
  | disqualify(Number)
  | wait(minutes: Number)
  | deal
  | restart

const window = 6m

type Entry {
  id: Text,
  area: Area,
  value: Int,
  owner: Person? = none,
  offer: (Person, Moment)? = none,
  is_closed: Bool = false,
  is_stalled: Bool = false,
  passed: List<Person> = [],
  // This is empty unless the lead counts as someone's turn.
  shares: List<(Person, Int)> = [],
}

fn Entry.offered_to(self) -> Person? { @offer.map(offer => offer.0) }

fn Entry.end_offer(edit self) { (@offer, @shares) = (none, []) }

type Model {
  weights: Map<(Area, Person), Int> = Map(),
  away: Map<Person, Bool> = Map(),
  entries: List<Entry> = [],
  now: Moment = Moment.epoch(),
}

fn Model.weight(self, area: Area, person: Person) -> Int { @weights.get((area, person)) else 0 }

fn Model.eligible(self, entry: Entry) -> List<Person> {
  Person.all.filter(person => {
    @weight(entry.area, person) > 0 and @away.get(person) != true and not entry.passed.has(person)
  })
}

// Returns a fair share, a credit and an account credit, in millionths.
fn Model.totals(self, area: Area, person: Person) -> (Int, Int, Int) {
  var due = 0, by_turn = 0, by_account = 0
  for entry in @entries {
    if entry.area != area { continue }
    for (who, share) in entry.shares {
      if who == person { due += share }
    }

    if (entry.owner else entry.offered_to()) != person { continue }
    if entry.shares.is_empty() { by_account += entry.value } else { by_turn += entry.value }
  }

  (due, by_turn * 1_000_000, by_account * 1_000_000)
}

// Each of these returns what people should be told, in the form that `brief` writes.
fn Model.deal(edit self) -> List<Text> {
  var told = List<Text>()
  for edit entry in @entries {
    (person, deadline) = entry.offer else continue
    if @now < deadline { continue }
    entry.end_offer()
    entry.passed.push(person)
    told.push("expired {entry.id} {person.name}")
  }

  for at in 0..@entries.size { told += @deal_entry(at) }

  told
}

fn Model.deal_entry(edit self, at: Int) -> List<Text> {
  entry = copy @entries[at]
  if entry.is_closed or entry.owner is not none or entry.offer is not none { return [] }
  people = @eligible(entry)
  @entries[at].is_stalled = people.is_empty()
  if people.is_empty() {
    return if entry.is_stalled { [] } else { ["stalled {entry.id}"] }
  }

  var best = people[0]
  for person in people {
    if @priority(entry.area, person) > @priority(entry.area, best) { best = person }
  }

  whole = entry.value * 1_000_000
  weights = people.sum(person => @weight(entry.area, person))
  shares = people.map(person => (person, whole * @weight(entry.area, person) / weights))
  @entries[at].shares = shares + [(best, whole - shares.sum(share => share.1))]
  @entries[at].offer = (best, @now + window)
  ["offered {entry.id} {best.name} {@now + window}"]
}

fn Model.priority(self, area: Area, person: Person) -> (Int, Int) {
  (due, credit, _) = @totals(area, person)
  (due - credit, @weight(area, person))
}

fn Model.follow_roster(edit self) -> List<Text> {
  var told = List<Text>()
  for at in 0..@entries.size {
    people = @eligible(@entries[at])
    edit entry = @entries[at]
    if not people.is_empty() { entry.is_stalled = false }
    if entry.offered_to() is some(person) and not people.has(person) {
      entry.end_offer()
      told.push("withdrawn {entry.id} {person.name}")
    }
  }

  told
}

fn Model.id(self, back: Number) -> Text { "{@entries.size - 1 - back}" }

fn Model.live(self, back: Number) -> edit Entry? {
  @entries.first_where(entry => entry.id == @id(back) and not entry.is_closed)
}

// Returns none if the step should be refused.
fn Model.step(edit self, step: Step) -> List<Text>? {
  now = @now
  match step {
    :weigh(area, person, weight) => {
      @weights[(area, person)] = weight
      return @follow_roster()
    }
    :set_available(person, is_available) => {
      @away[person] = not is_available
      return @follow_roster()
    }
    :add(area, value) => @entries.push(Entry { id: "{@entries.size}", area, value })
    :add_owned(area, value, owner) => {
      @entries.push(Entry { id: "{@entries.size}", area, value, owner })
      return ["assigned {@id(0)} {owner.name}"]
    }
    :assign(back, owner) => {
      edit entry = @live(back) else return none
      if entry.owner is not none { return none }
      var told = List<Text>()
      if entry.offered_to() is some(person) and person != owner {
        entry.end_offer()
        told.push("withdrawn {entry.id} {person.name}")
      }

      (entry.owner, entry.offer, entry.is_stalled) = (owner, none, false)
      return told + ["assigned {entry.id} {owner.name}"]
    }
    :accept(back, person) => {
      edit entry = @live(back) else return none
      (holder, deadline) = try entry.offer
      if holder != person or now >= deadline { return none }
      (entry.owner, entry.offer) = (person, none)
    }
    :decline(back, person) => {
      edit entry = @live(back) else return none
      if entry.offered_to() != person { return none }
      entry.end_offer()
      entry.passed.push(person)
    }
    :offer_again(back) => {
      edit entry = @live(back) else return none
      if not entry.is_stalled { return none }
      (entry.is_stalled, entry.passed) = (false, [])
    }
    :disqualify(back) => {
      edit entry = @live(back) else return none
      holder = entry.owner else entry.offered_to()
      entry.end_offer()
      (entry.owner, entry.is_closed) = (none, true)
      if holder is some(person) { return ["disqualified {entry.id} {person.name}"] }
    }
    :wait(minutes) => @now += 1m * minutes
    :deal => return @deal()
    :restart => {}
  }

  []
}

fn brief(notice: Notice) -> Text {
  match notice {
    :offered(lead, person, deadline, _) => "offered {lead} {person} {deadline}"
    :assigned(lead, owner, _) => "assigned {lead} {owner}"
    :stalled(lead) => "stalled {lead}"
    :expired(lead, person) => "expired {lead} {person}"
    :withdrawn(lead, person) => "withdrawn {lead} {person}"
    :disqualified(lead, person) => "disqualified {lead} {person}"
  }
}

// The model only supplies the time and the ids.
fn perform(edit dealer: Dealer, model: Model, step: Step) -> List<Notice> {
  id = "{model.entries.size}"
  match step {
    :weigh(area, person, weight) => return dealer.set_weight(area.name, person.name, u32(weight))
    :set_available(person, is_available) => return dealer.set_available(person.name, is_available)
    :add(area, value) => {
      return dealer.add_lead(NewLead { id, territory: area.name, value, account_owner: none })
    }
    :add_owned(area, value, owner) => {
      return dealer.add_lead(NewLead { id, territory: area.name, value, account_owner: owner.name })
    }
    :assign(back, owner) => return dealer.assign(model.id(back), owner.name)
    :accept(back, person) => dealer.accept(model.id(back), person.name, model.now)
    :decline(back, person) => dealer.decline(model.id(back), person.name)
    :offer_again(back) => dealer.offer_again(model.id(back))
    :disqualify(back) => return dealer.disqualify(model.id(back))
    :wait(_) => {}
    :deal => return dealer.deal(model.now, window)
    :restart => dealer = Dealer.restore(dealer.save()) catch e { panic("can't restore: {e}") }
  }

  []
}

fn compare(steps: [Step]) {
  var dealer = Dealer.new(), model = Model {}
  for step in steps {
    before = dealer.save()
    told: List<Text>? = perform(edit dealer, model, step).map(brief) catch _ { none }
    expect told == model.step(step)
    if told is none { expect dealer.save() == before }

    expect dealer.next_deadline() == model.entries.filter_map(entry => entry.offer?.1).min()
    for entry in model.entries {
      lead = dealer.lead(entry.id) else panic("no lead is lost")
      expect lead.owner() == entry.owner?.name
      expect lead.open_offer()?.person == entry.offered_to()?.name
    }

    for area in Area.all { compare_standings(dealer, model, area) }
  }
}

fn compare_standings(dealer: Dealer, model: Model, area: Area) {
  rows = dealer.standings(area.name)
  expect rows.sum(row => row.behind) == 0

  people = Person.all.filter(person => {
    model.weight(area, person) > 0 or model.totals(area, person) != (0, 0, 0)
  })

  expect rows.map(row => row.person[..]) == people.map(person => person.name)
  for at, row in rows {
    expect (Int(row.totals.fair_share), Int(row.totals.credit), Int(row.totals.account_credit))
      == model.totals(area, people[at])
  }
}

test "the dealer agrees with the model" (steps: List<Step>) { compare(steps) }

// Generated lists are short, and seldom answer an offer. These runs are long, and mostly do.
test "the dealer agrees with the model over a busy month" {
  var rng = random.new(each(0..20))
  compare(List.filled_by(300, _ => busy_step(edit rng)))
}

fn busy_step(edit rng: random.Rng) -> Step {
  area = Area.all[rng.below(2)]
  person = Person.all[rng.below(3)]
  back = rng.below(4)
  value = u16([0, 1, 100, 100, 7000][rng.below(5)])
  match rng.below(30) {
    0..=2 => :weigh(area, person, rng.below(4))
    3..=4 => :set_available(person, rng.below(3) > 0)
    5..=7 => :add(area, value)
    8 => if rng.below(2) == 0 { :add_owned(area, value, person) } else { :assign(back, person) }
    9..=12 => :accept(back, person)
    13..=17 => :decline(back, person)
    18..=19 => :offer_again(back)
    20 => :disqualify(back)
    21..=22 => :wait(minutes: rng.below(6))
    23 => :restart
    else => :deal
  }
}
