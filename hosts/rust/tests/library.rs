//! Checks the library as a Rust service sees it.

use std::time::{Duration, SystemTime};
use stet_dealer::{stet, BadSnapshot, Correction, Dealer, NewLead, Notice, Refusal, Status};

const WINDOW: Duration = Duration::from_secs(30 * 60);

fn after_1970(seconds: u64) -> SystemTime {
    SystemTime::UNIX_EPOCH + Duration::from_secs(seconds)
}

fn start() -> SystemTime {
    after_1970(1_800_000_000)
}

fn last_date() -> SystemTime {
    SystemTime::UNIX_EPOCH + Duration::from_micros(1 << 59)
}

fn pair() -> Dealer {
    let mut dealer = Dealer::new().unwrap();
    for person in ["ann", "bob"] {
        dealer.set_weight("north", person, 1).unwrap();
    }
    dealer
}

fn lead(id: &str, value: i64) -> NewLead {
    NewLead { id: id.into(), territory: "north".into(), value, account_owner: None }
}

fn from_hex(hex: &str) -> Vec<u8> {
    (0..hex.len()).step_by(2).map(|at| u8::from_str_radix(&hex[at..at + 2], 16).unwrap()).collect()
}

#[test]
fn an_offer_names_a_person_a_deadline_and_a_reason() {
    let mut dealer = pair();
    dealer.add_lead(&lead("a", 100)).unwrap();
    let notices = dealer.deal(start(), WINDOW.into()).unwrap();
    let [Notice::Offered { lead, person, deadline, explanation }] = &notices[..] else {
        panic!("expected one offer, and got {notices:?}");
    };
    assert_eq!((lead.as_str(), person.as_str(), *deadline), ("a", "ann", start() + WINDOW));
    assert!(explanation.starts_with("ann was offered this lead, worth 100, in a tie"));
}

#[test]
fn a_refusal_arrives_as_its_own_type() {
    let mut dealer = pair();
    dealer.add_lead(&lead("a", 100)).unwrap();
    dealer.deal(start(), WINDOW.into()).unwrap();
    let late = dealer.accept("a", "ann", start() + WINDOW);
    assert!(matches!(late, Err(stet::Error::Failed(Refusal::TooLate { .. }))));
}

#[test]
fn a_blank_owner_is_refused_and_a_miss_has_its_count() {
    let mut dealer = pair();
    let blank = dealer.add_lead(&NewLead { account_owner: Some("".into()), ..lead("a", 100) });
    assert!(matches!(blank, Err(stet::Error::Failed(Refusal::BlankOwner))));

    dealer.add_lead(&lead("a", 100)).unwrap();
    dealer.deal(start(), WINDOW.into()).unwrap();
    let notices = dealer.deal(start() + WINDOW, WINDOW.into()).unwrap();
    assert!(matches!(notices[0], Notice::Expired { missed_in_a_row: 1, .. }));
}

#[test]
fn a_bad_argument_is_rejected_and_the_dealer_carries_on() {
    let mut dealer = pair();
    assert!(matches!(dealer.add_lead(&lead("a", -1)), Err(stet::Error::Call(_))));
    dealer.add_lead(&lead("a", i64::MAX)).unwrap();
    assert!(dealer.deal(start(), Duration::ZERO.into()).is_err());
    assert_eq!(dealer.deal(start(), WINDOW.into()).unwrap().len(), 1);
}

#[test]
fn an_offer_can_be_accepted_after_a_restart() {
    let mut dealer = pair();
    dealer.add_lead(&lead("a", 100)).unwrap();
    dealer.deal(start(), WINDOW.into()).unwrap();
    let saved = dealer.save().unwrap();
    drop(dealer);

    Dealer::restore(&saved).unwrap().accept("a", "ann", start()).unwrap();
    let cut_short = Dealer::restore(&saved[..saved.len() - 1]);
    assert!(matches!(cut_short, Err(stet::Error::Failed(BadSnapshot::Unreadable))));
}

#[test]
fn an_altered_snapshot_cant_hand_an_offer_to_a_stranger() {
    let mut dealer = pair();
    dealer.add_lead(&lead("a", 100)).unwrap();
    dealer.deal(start(), WINDOW.into()).unwrap();
    let mut saved = dealer.save().unwrap();
    let last = saved.windows(3).rposition(|name| name == b"ann").unwrap();
    saved[last + 2] = b'm';

    let altered = Dealer::restore(&saved);
    assert!(matches!(altered, Err(stet::Error::Failed(BadSnapshot::Unreadable))));

    // This is the same dealer, as it was saved before there were checksums.
    let mut bare = from_hex(concat!(
        "8226a542f4822741b1d362456e6f7274686443616e6e0143626f620160a1051915d85d949160b0a4cd456e6f",
        "7274684161186460c1c1f684fc01894b42561761a204f155e456176119ce1b80f0fa020043616e6e011b80f0",
        "fa020043626f62011e0052e2931765066043616e6e",
    ));
    assert!(Dealer::restore(&bare).is_ok());
    let last = bare.windows(3).rposition(|name| name == b"ann").unwrap();
    bare[last + 2] = b'm';
    let unchecked = Dealer::restore(&bare);
    assert!(matches!(unchecked, Err(stet::Error::Failed(BadSnapshot::ImpossibleOffer { .. }))));
}

#[test]
fn an_offer_that_lasts_until_the_last_date_stays_open_and_can_be_saved() {
    let mut dealer = pair();
    dealer.add_lead(&lead("a", 100)).unwrap();
    assert!(dealer.deal(start(), Duration::MAX.into()).is_err());

    // The library's dates end 18,267 years after 1970.
    let year = Duration::from_secs(31_556_952);
    assert!(dealer.deal(start(), (year * 18_250).into()).is_err());
    dealer.deal(start(), last_date().duration_since(start()).unwrap().into()).unwrap();
    let much_later = start() + year * 1000;

    let mut dealer = Dealer::restore(&dealer.save().unwrap()).unwrap();
    assert_eq!(dealer.next_deadline().unwrap(), Some(last_date()));
    assert!(dealer.deal(much_later, WINDOW.into()).unwrap().is_empty());
    dealer.accept("a", "ann", much_later).unwrap();
}

#[test]
fn a_correction_to_a_negative_value_is_rejected_and_changes_nothing() {
    let mut dealer = pair();
    dealer.add_lead(&lead("a", 300)).unwrap();
    dealer.deal(start(), WINDOW.into()).unwrap();
    dealer.accept("a", "ann", start()).unwrap();
    let before = dealer.save().unwrap();
    assert!(matches!(dealer.correct_value("a", -1), Err(stet::Error::Call(_))));
    assert_eq!(dealer.save().unwrap(), before);

    dealer.correct_value("a", i64::MAX).unwrap();
    let history = dealer.history("a").unwrap().unwrap();
    assert_eq!(history[2].correction, Some(Correction { old_value: 300, new_value: i64::MAX }));
}

#[test]
fn a_deal_whose_deadline_cant_be_held_is_rejected_and_the_dealer_carries_on() {
    let mut dealer = pair();
    dealer.add_lead(&lead("L1", 100)).unwrap();
    let error = dealer.deal(after_1970(1000), Duration::from_secs(1_000_000_000_000).into());
    assert_eq!(error.unwrap_err().kind, stet::ErrorKind::InvalidArgument);
    assert_eq!(dealer.lead("L1").unwrap().unwrap().status, Status::Queued);
    assert_eq!(dealer.history("L1").unwrap(), Some(vec![]));

    let notices = dealer.deal(after_1970(1000), Duration::from_secs(100_000_000_000).into());
    let [Notice::Offered { person, deadline, .. }] = &notices.unwrap()[..] else {
        panic!("expected one offer");
    };
    assert_eq!((person.as_str(), *deadline), ("ann", after_1970(100_000_001_000)));
}

#[test]
fn a_deadline_one_microsecond_too_far_is_rejected_and_ends_no_overdue_offer() {
    for now in [start() + WINDOW, last_date() - WINDOW, last_date()] {
        let mut dealer = pair();
        dealer.add_lead(&lead("a", 100)).unwrap();
        dealer.deal(start(), WINDOW.into()).unwrap();
        let before = dealer.save().unwrap();

        let too_long = last_date().duration_since(now).unwrap() + Duration::from_micros(1);
        let error = dealer.deal(now, too_long.into()).unwrap_err();
        assert_eq!(error.kind, stet::ErrorKind::InvalidArgument);
        assert_eq!(dealer.save().unwrap(), before);
    }
}
