//! Checks the library with many leads, and with many threads.

use std::collections::HashMap;
use std::sync::{Barrier, Mutex, MutexGuard};
use std::thread;
use std::time::{Duration, Instant, SystemTime};
use stet_dealer::{Dealer, EventKind, NewLead, Notice, Status, AMOUNT_PER_UNIT};

const WINDOW: Duration = Duration::from_secs(30 * 60);
const START: SystemTime = SystemTime::UNIX_EPOCH;
const PEOPLE: u32 = 20;
const LARGEST_VALUE: i64 = 50_000;

fn team() -> Dealer {
    let mut dealer = Dealer::new().unwrap();
    for n in 0..PEOPLE {
        dealer.set_weight("north", &format!("rep{n}"), 1 + n % 4).unwrap();
    }
    dealer
}

/// Returns the lead's value.
fn report(dealer: &mut Dealer, n: i64) -> i64 {
    let value = 1 + n * 7919 % LARGEST_VALUE;
    let lead = NewLead { id: n.to_string(), territory: "north".into(), value, account_owner: None };
    dealer.add_lead(&lead).unwrap();
    value
}

fn offers(dealer: &mut Dealer, now: SystemTime) -> Vec<(String, String)> {
    let notices = dealer.deal(now, WINDOW.into()).unwrap();
    let offer = |notice| match notice {
        Notice::Offered { lead, person, .. } => Some((lead, person)),
        _ => None,
    };
    notices.into_iter().filter_map(offer).collect()
}

fn assert_balanced(dealer: &Dealer, total_value: i64) {
    let rows = dealer.standings("north").unwrap();
    let total = i128::from(total_value) * i128::from(AMOUNT_PER_UNIT);
    assert_eq!(rows.iter().map(|row| row.totals.credit).sum::<i128>(), total);
    assert_eq!(rows.iter().map(|row| row.totals.fair_share).sum::<i128>(), total);
}

/// Each period starts where the last ended, and the open one ends at today's standings.
fn assert_reconciled(dealer: &Dealer) {
    let closed = dealer.closed_periods().unwrap();
    let mut behind = HashMap::new();
    for period in closed.iter().map(|name| Some(name.as_str())).chain([None]) {
        for row in dealer.statement("north", period).unwrap() {
            let so_far = behind.entry(row.person.clone()).or_insert(0);
            assert_eq!(row.behind_at_start, *so_far);
            for entry in dealer.entries("north", period, &row.person).unwrap() {
                *so_far += entry.change.fair_share - entry.change.credit;
            }
            assert_eq!(row.behind_at_end, *so_far);
        }
    }
    for row in dealer.standings("north").unwrap() {
        assert_eq!(row.behind, behind[&row.person]);
    }
}

fn timed<T>(job: &str, run: impl FnOnce() -> T) -> T {
    let start = Instant::now();
    let result = run();
    println!("{job}: {:.2?}", start.elapsed());
    result
}

#[test]
fn a_hundred_thousand_leads_stay_fair_and_survive_a_restart() {
    let mut dealer = team();
    let mut total_value = 0;
    timed("report, deal and accept", || {
        for n in 0..100_000 {
            total_value += report(&mut dealer, n);
            for (lead, person) in offers(&mut dealer, START) {
                dealer.accept(&lead, &person, START).unwrap();
            }
        }
    });

    // Only someone who isn't ahead is offered a lead, so nobody gets more than one lead ahead.
    assert_balanced(&dealer, total_value);
    let rows = dealer.standings("north").unwrap();
    assert!(rows.iter().all(|row| -row.behind <= i128::from(LARGEST_VALUE * AMOUNT_PER_UNIT)));

    let jan = timed("statement", || dealer.statement("north", None).unwrap());
    timed("entries", || dealer.entries("north", None, "rep0").unwrap());
    let history = timed("history", || dealer.history("77").unwrap().unwrap());
    timed("close", || dealer.close_period("Jan").unwrap());

    let saved = timed("save", || dealer.save().unwrap());
    println!("saved: {} MB", saved.len() / 1_000_000);
    let mut dealer = timed("restore", || Dealer::restore(&saved).unwrap());
    assert_eq!(dealer.standings("north").unwrap(), rows);

    for n in 0..100_000 {
        dealer.disqualify(&n.to_string()).unwrap();
    }
    assert!(dealer.standings("north").unwrap().iter().all(|row| row.behind == 0));
    assert_balanced(&dealer, 0);

    assert_eq!(dealer.statement("north", Some("Jan")).unwrap(), jan);
    assert_eq!(dealer.history("77").unwrap().unwrap()[0].terms, history[0].terms);
    assert_reconciled(&dealer);
}

#[test]
fn a_hundred_thousand_value_corrections_add_up_and_survive_a_restart() {
    let mut dealer = team();
    for n in 0..100_000 {
        report(&mut dealer, n);
    }
    offers(&mut dealer, START);
    timed("correct", || {
        for n in 0..100_000 {
            dealer.correct_value(&n.to_string(), 700).unwrap();
        }
    });

    let saved = timed("save, corrected", || dealer.save().unwrap());
    println!("saved, corrected: {} MB", saved.len() / 1_000_000);
    drop(dealer);
    let dealer = timed("restore, corrected", || Dealer::restore(&saved).unwrap());
    assert_balanced(&dealer, 700 * 100_000);

    let rows = timed("statement, corrected", || dealer.statement("north", None).unwrap());
    assert_eq!(rows.len(), PEOPLE as usize);
    for (row, standing) in rows.iter().zip(dealer.standings("north").unwrap()) {
        assert_eq!(row.behind_at_end, standing.behind);
        assert_eq!(row.events.offered.value, standing.totals.credit);
    }
    let entries = timed("entries, corrected", || dealer.entries("north", None, "rep0").unwrap());
    assert!(entries.iter().all(|entry| entry.value == 700));
}

#[test]
fn a_backlog_of_unanswered_offers_moves_on_together() {
    let mut dealer = team();
    let mut total_value = 0;
    timed("report and deal, unanswered", || {
        for n in 0..20_000 {
            total_value += report(&mut dealer, n);
            assert_eq!(offers(&mut dealer, START).len(), 1);
        }
    });

    let moved = timed("expire and deal again", || offers(&mut dealer, START + WINDOW));
    assert_eq!(moved.len(), 20_000);
    assert_balanced(&dealer, total_value);
}

#[test]
fn a_hundred_thousand_stalled_leads_are_listed_and_corrected() {
    let mut dealer = team();
    let total_value = (0..100_000).map(|n| report(&mut dealer, n)).sum();
    let ids: Vec<String> = (0..100_000).map(|n| n.to_string()).collect();
    timed("correct the territory", || {
        ids.iter().rev().for_each(|id| dealer.correct_territory(id, "North").unwrap());
    });
    assert!(offers(&mut dealer, START).is_empty());

    let stalled = timed("list the stalled", || dealer.stalled_leads().unwrap());
    assert!(stalled.iter().map(|lead| &lead.id).eq(&ids));
    ids.iter().rev().for_each(|id| dealer.correct_territory(id, "north").unwrap());
    assert!(dealer.stalled_leads().unwrap().is_empty());
    assert!(offers(&mut dealer, START).iter().map(|(lead, _)| lead).eq(&ids));
    assert_balanced(&dealer, total_value);
}

/// One of the reps who share a dealer, each on a thread of their own. Every call takes the lock
/// afresh, so the others can get in between any two.
struct Racer<'a> {
    number: u32,
    dealer: &'a Mutex<Dealer>,
}

impl Racer<'_> {
    fn name(&self) -> String {
        format!("rep{}", self.number)
    }

    fn dealer(&self) -> MutexGuard<'_, Dealer> {
        self.dealer.lock().unwrap()
    }

    /// Starts each round together with the others. Returns the leads that this rep accepted.
    fn run(&self, barrier: &Barrier, values: &[i64]) -> Vec<String> {
        let mut won = Vec::new();
        for round in 0..PEOPLE {
            barrier.wait();
            let _ = self.dealer().close_period(&format!("round {round}"));
            self.mistype_and_correct_value(&round.to_string(), values[round as usize]);
            won.extend((0..values.len()).map(|id| id.to_string()).filter(|lead| self.answer(lead)));
        }
        won
    }

    /// Deals, and then answers for a lead, whoever has it. Every third rep declines, so offers move
    /// while the others reach for them. Returns whether this rep got the lead.
    fn answer(&self, lead: &str) -> bool {
        offers(&mut self.dealer(), START);
        if self.number % 3 == 0 {
            let _ = self.dealer().decline(lead, &self.name());
            self.mistype_and_correct_territory(lead);
            return false;
        }
        self.dealer().accept(lead, &self.name(), START).is_ok()
    }

    fn mistype_and_correct_value(&self, lead: &str, true_value: i64) {
        for value in [i64::from(self.number), true_value] {
            self.dealer().correct_value(lead, value).unwrap();
        }
    }

    fn mistype_and_correct_territory(&self, lead: &str) {
        for territory in ["North", "north"] {
            let _ = self.dealer().correct_territory(lead, territory);
        }
    }
}

fn assert_accepted_only_by(dealer: &Dealer, lead: &str, person: &str) {
    let status = dealer.lead(lead).unwrap().unwrap().status;
    assert!(matches!(status, Status::Accepted(offer) if offer.person == person));

    let history = dealer.history(lead).unwrap().unwrap();
    let accepted = history.iter().filter(|event| event.kind == EventKind::Accepted);
    assert_eq!(accepted.map(|event| event.person.as_deref()).collect::<Vec<_>>(), [Some(person)]);
}

#[test]
fn racing_answers_closes_and_corrections_leave_each_lead_one_owner_and_the_books_balanced() {
    let mut dealer = team();
    let values: Vec<i64> = (0..200).map(|n| report(&mut dealer, n)).collect();
    let shared = Mutex::new(dealer);
    let racers: Vec<Racer> = (0..PEOPLE).map(|number| Racer { number, dealer: &shared }).collect();
    let barrier = Barrier::new(racers.len());

    let wins: Vec<Vec<String>> = thread::scope(|scope| {
        let threads: Vec<_> =
            racers.iter().map(|racer| scope.spawn(|| racer.run(&barrier, &values))).collect();
        threads.into_iter().map(|thread| thread.join().unwrap()).collect()
    });

    let dealer = shared.lock().unwrap();
    assert_eq!(wins.iter().flatten().count(), 200);
    for (racer, won) in racers.iter().zip(&wins) {
        won.iter().for_each(|lead| assert_accepted_only_by(&dealer, lead, &racer.name()));
    }
    assert_eq!(dealer.closed_periods().unwrap().len(), PEOPLE as usize);
    assert_reconciled(&dealer);
    assert_balanced(&dealer, values.iter().sum());
}
