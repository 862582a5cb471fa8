//! Checks the library with many leads, and with many threads.

use std::collections::HashMap;
use std::sync::{Barrier, Mutex};
use std::thread;
use std::time::{Duration, Instant, SystemTime};
use stet_dealer::{Dealer, EventKind, NewLead, Notice, Status, AMOUNT_PER_UNIT};

const WINDOW: Duration = Duration::from_secs(30 * 60);
const START: SystemTime = SystemTime::UNIX_EPOCH;
const PEOPLE: u32 = 20;
const LARGEST_VALUE: i64 = 50_000;

fn team() -> Dealer {
    let mut dealer = Dealer::new().unwrap();
    for n in 0..PEOPLE {
        dealer.set_weight("north", &format!("rep{n}"), 1 + n % 4).unwrap();
    }
    dealer
}

/// Returns the lead's value.
fn report(dealer: &mut Dealer, n: i64) -> i64 {
    let value = 1 + n * 7919 % LARGEST_VALUE;
    let lead = NewLead { id: n.to_string(), territory: "north".into(), value, account_owner: None };
    dealer.add_lead(&lead).unwrap();
    value
}

fn offers(dealer: &mut Dealer, now: SystemTime) -> Vec<(String, String)> {
    let notices = dealer.deal(now, WINDOW.into()).unwrap();
    let offer = |notice| match notice {
        Notice::Offered { lead, person, .. } => Some((lead, person)),
        _ => None,
    };
    notices.into_iter().filter_map(offer).collect()
}

fn assert_balanced(dealer: &Dealer, total_value: i64) {
    let rows = dealer.standings("north").unwrap();
    let total = i128::from(total_value) * i128::from(AMOUNT_PER_UNIT);
    assert_eq!(rows.iter().map(|row| row.totals.credit).sum::<i128>(), total);
    assert_eq!(rows.iter().map(|row| row.totals.fair_share).sum::<i128>(), total);
}

/// Each period starts where the last ended, and the open one ends at today's standings.
fn assert_reconciled(dealer: &Dealer) {
    let closed = dealer.closed_periods().unwrap();
    let mut behind = HashMap::new();
    for period in closed.iter().map(|name| Some(name.as_str())).chain([None]) {
        for row in dealer.statement("north", period).unwrap() {
            let so_far = behind.entry(row.person.clone()).or_insert(0);
            assert_eq!(row.behind_at_start, *so_far);
            for entry in dealer.entries("north", period, &row.person).unwrap() {
                *so_far += entry.change.fair_share - entry.change.credit;
            }
            assert_eq!(row.behind_at_end, *so_far);
        }
    }
    for row in dealer.standings("north").unwrap() {
        assert_eq!(row.behind, behind[&row.person]);
    }
}

fn timed<T>(job: &str, run: impl FnOnce() -> T) -> T {
    let start = Instant::now();
    let result = run();
    println!("{job}: {:.2?}", start.elapsed());
    result
}

#[test]
fn a_hundred_thousand_leads_stay_fair_and_survive_a_restart() {
    let mut dealer = team();
    let mut total_value = 0;
    timed("report, deal and accept", || {
        for n in 0..100_000 {
            total_value += report(&mut dealer, n);
            for (lead, person) in offers(&mut dealer, START) {
                dealer.accept(&lead, &person, START).unwrap();
            }
        }
    });

    // Only someone who isn't ahead is offered a lead, so nobody gets more than one lead ahead.
    assert_balanced(&dealer, total_value);
    let rows = dealer.standings("north").unwrap();
    assert!(rows.iter().all(|row| -row.behind <= i128::from(LARGEST_VALUE * AMOUNT_PER_UNIT)));

    let jan = timed("statement", || dealer.statement("north", None).unwrap());
    timed("entries", || dealer.entries("north", None, "rep0").unwrap());
    let history = timed("history", || dealer.history("77").unwrap().unwrap());
    timed("close", || dealer.close_period("Jan").unwrap());

    let saved = timed("save", || dealer.save().unwrap());
    println!("saved: {} MB", saved.len() / 1_000_000);
    let mut dealer = timed("restore", || Dealer::restore(&saved).unwrap());
    assert_eq!(dealer.standings("north").unwrap(), rows);

    for n in 0..100_000 {
        dealer.disqualify(&n.to_string()).unwrap();
    }
    assert!(dealer.standings("north").unwrap().iter().all(|row| row.behind == 0));
    assert_balanced(&dealer, 0);

    assert_eq!(dealer.statement("north", Some("Jan")).unwrap(), jan);
    assert_eq!(dealer.history("77").unwrap().unwrap()[0].terms, history[0].terms);
    assert_reconciled(&dealer);
}

#[test]
fn a_hundred_thousand_value_corrections_add_up_and_survive_a_restart() {
    let mut dealer = team();
    for n in 0..100_000 {
        report(&mut dealer, n);
    }
    offers(&mut dealer, START);
    timed("correct", || {
        for n in 0..100_000 {
            dealer.correct_value(&n.to_string(), 700).unwrap();
        }
    });

    let saved = timed("save, corrected", || dealer.save().unwrap());
    println!("saved, corrected: {} MB", saved.len() / 1_000_000);
    drop(dealer);
    let dealer = timed("restore, corrected", || Dealer::restore(&saved).unwrap());
    assert_balanced(&dealer, 700 * 100_000);

    let rows = timed("statement, corrected", || dealer.statement("north", None).unwrap());
    assert_eq!(rows.len(), PEOPLE as usize);
    for (row, standing) in rows.iter().zip(dealer.standings("north").unwrap()) {
        assert_eq!(row.behind_at_end, standing.behind);
        assert_eq!(row.events.offered.value, standing.totals.credit);
    }
    let entries = timed("entries, corrected", || dealer.entries("north", None, "rep0").unwrap());
    assert!(entries.iter().all(|entry| entry.value == 700));
}

#[test]
fn a_backlog_of_unanswered_offers_moves_on_together() {
    let mut dealer = team();
    let mut total_value = 0;
    timed("report and deal, unanswered", || {
        for n in 0..20_000 {
            total_value += report(&mut dealer, n);
            assert_eq!(offers(&mut dealer, START).len(), 1);
        }
    });

    let moved = timed("expire and deal again", || offers(&mut dealer, START + WINDOW));
    assert_eq!(moved.len(), 20_000);
    assert_balanced(&dealer, total_value);
}

#[test]
fn a_hundred_thousand_stalled_leads_are_listed_and_corrected() {
    let mut dealer = team();
    let total_value = (0..100_000).map(|n| report(&mut dealer, n)).sum();
    let ids: Vec<String> = (0..100_000).map(|n| n.to_string()).collect();
    timed("correct the territory", || {
        ids.iter().rev().for_each(|id| dealer.correct_territory(id, "North").unwrap());
    });
    assert!(offers(&mut dealer, START).is_empty());

    let stalled = timed("list the stalled", || dealer.stalled_leads().unwrap());
    assert!(stalled.iter().map(|lead| &lead.id).eq(&ids));
    ids.iter().rev().for_each(|id| dealer.correct_territory(id, "north").unwrap());
    assert!(dealer.stalled_leads().unwrap().is_empty());
    assert!(offers(&mut dealer, START).iter().map(|(lead, _)| lead).eq(&ids));
    assert_balanced(&dealer, total_value);
}

#[test]
fn when_everyone_grabs_at_every_lead_each_gets_one_owner() {
    let mut dealer = team();
    let values: Vec<i64> = (0..200).map(|n| report(&mut dealer, n)).collect();
    let dealer = Mutex::new(dealer);
    let barrier = Barrier::new(PEOPLE as usize);
    let wins = Mutex::new(Vec::new());

    // Some threads decline, and every thread deals, so offers move while others reach for them.
    // They also race to close each period, and to mistype a lead's value or territory and put it
    // right.
    thread::scope(|scope| {
        for n in 0..PEOPLE {
            let (dealer, barrier, wins, values) = (&dealer, &barrier, &wins, &values);
            scope.spawn(move || {
                let person = format!("rep{n}");
                for round in 0..PEOPLE {
                    barrier.wait();
                    let _ = dealer.lock().unwrap().close_period(&format!("round {round}"));
                    for value in [i64::from(n), values[round as usize]] {
                        dealer.lock().unwrap().correct_value(&round.to_string(), value).unwrap();
                    }
                    for lead in (0..200).map(|id| id.to_string()) {
                        offers(&mut dealer.lock().unwrap(), START);
                        if n % 3 == 0 {
                            let _ = dealer.lock().unwrap().decline(&lead, &person);
                            for territory in ["North", "north"] {
                                let _ = dealer.lock().unwrap().correct_territory(&lead, territory);
                            }
                        } else if dealer.lock().unwrap().accept(&lead, &person, START).is_ok() {
                            wins.lock().unwrap().push((lead, person.clone()));
                        }
                    }
                }
            });
        }
    });

    let (dealer, wins) = (dealer.into_inner().unwrap(), wins.into_inner().unwrap());
    assert_eq!(wins.len(), 200);
    for (lead, person) in wins {
        let status = dealer.lead(&lead).unwrap().unwrap().status;
        assert!(matches!(status, Status::Accepted(offer) if offer.person == person));

        let history = dealer.history(&lead).unwrap().unwrap();
        let accepted = history.iter().filter(|event| event.kind == EventKind::Accepted);
        assert_eq!(accepted.map(|event| event.person.clone()).collect::<Vec<_>>(), [Some(person)]);
    }
    assert_eq!(dealer.closed_periods().unwrap().len(), PEOPLE as usize);
    assert_reconciled(&dealer);
    assert_balanced(&dealer, values.iter().sum());
}
