# Sales Lead Dealer
A library, for a Rust sales service, that offers incoming leads by territory and weighted turn. It
keeps a fairness record that survives vacations, declined offers and leads that prove worthless.
The service keeps the customer records, the messages and the clock.

## How a lead is dealt
A lead from an owned account goes straight to its owner. Any other is offered to the **eligible**
person who is furthest **behind**, with a deadline and an explanation.

- Someone is eligible if they have a weight in the lead's territory, aren't away, and haven't
  declined this lead or missed its deadline.
- An offer adds the lead's value to its holder's **credit**, and divides the same value by weight
  among the **fair shares** of everyone eligible. Behind is fair share less credit.
- If the offer isn't accepted, or the lead is disqualified later, those same amounts are taken back.

NOTES.md has the smaller rules, and the choices that the owner may want to change.

## Try it
Build the crate, and run the small caller in hosts/rust/ on a sample day. It prints
[hosts/rust/day.out](hosts/rust/day.out).

```sh
stet release dealer.stet --lib rust -o dist/rust
cargo run --quiet --manifest-path hosts/rust/Cargo.toml < hosts/rust/day.txt
```

## Use it
Add `stet_dealer = { path = "dist/rust" }` to your dependencies.

```rust
use std::time::{Duration, SystemTime};
use stet_dealer::{Dealer, NewLead, Notice};

fn main() -> Result<(), Box<dyn std::error::Error>> {
    let mut dealer = Dealer::new()?;
    dealer.set_weight("north", "ann", 2)?;
    dealer.set_weight("north", "bob", 1)?;
    dealer.add_lead(&NewLead {
        id: "L1".into(),
        territory: "north".into(),
        value: 9000,
        account_owner: None,
    })?;

    for notice in dealer.deal(SystemTime::now(), Duration::from_secs(1800).into())? {
        println!("{notice}");
        if let Notice::Offered { lead, person, explanation, .. } = notice {
            println!("{explanation}");
            dealer.accept(&lead, &person, SystemTime::now())?;
        }
    }
    Ok(())
}
```

| To | Call |
|-|-|
| Report on staff | `set_weight`, `set_available` |
| Report on a lead | `add_lead`, `accept`, `decline`, `disqualify` |
| Give a waiting or offered lead to its account's owner | `assign` |
| Start again on a lead that everyone let go | `offer_again` |
| End overdue offers and make new ones | `deal`, `next_deadline` |
| Answer a complaint | `standings`, `explanation`, `lead` |
| Survive a restart | `save`, `restore` |

- **Only `deal` makes offers.** Call it after each report or batch of reports, and at
  `next_deadline`. Report a whole shift's return before you deal, or the first person back is
  offered everything that has piled up.
- **Send on the notices** that a call returns, but store what `save` returns first, so that a crash
  can't forget an offer that someone has seen. Where that's too slow, log each call with its time,
  and save now and then. The same calls always give the same results.
- **A value** is a whole number, in any one unit. Shares and totals are in millionths of that unit.
- **Threads** can share a dealer in a `Mutex`.

The dealer keeps every lead in memory, so that any can be reversed. It keeps the explanation of an
open or accepted offer only, so store the notices if you need those of offers that have ended.

With 100,000 leads in a territory of 20 people, a lead takes about 12 µs to report, deal and accept.
A snapshot is then 39 MB and takes half a second, and saving and restoring it peaks at 500 MB of
memory. That grows with both the leads and the people, to 5 GB at a million leads. A report on staff
visits every open or stalled lead, which takes about 10 ms if there are 100,000.

## What's proved
These are claimed of the calls that the service makes, in dealer.stet, and hold for every call that
returns. They hold of any dealer that `restore` returns, too.

**Ownership**
- A lead has at most one owner or open offer. An offer can be accepted just by its holder, before
  its deadline, though `assign` can still give them the lead after it. An owned lead never changes
  hands, and a disqualified one never comes back.
- A lead that's reported with an account owner goes to that person, and moves nobody's turn.

**Dealing**
- A deal ends every overdue offer, and offers every queued lead unless nobody is eligible. No call
  drops a lead, leaves one stalled that someone could take, or leaves an offer with someone who is
  no longer eligible. `next_deadline` is the earliest deadline of an open offer.
- Leads are dealt oldest first. Each goes to the eligible person who is then furthest behind,
  counting the offers made earlier in the same deal. A tie goes by weight, and then by name.
- The people who share in an offer are exactly those who are eligible. Their shares follow their
  weights, and add up to the lead's value.
- An offer records each eligible person's weight and how far behind they were, and a true reason for
  each other person in the territory. Putting that into words is only tested.
- A deal returns one notice for each lead that it offers or stalls, with the right person and
  deadline.
- A decline or a missed deadline bars its holder from that lead and nobody else, and forgets no
  earlier pass. `offer_again` clears the passes of one stalled lead, and touches no other.

**The fairness record**
- While someone is away, and as they go or come back, their fair share and their credit change only
  when an earlier offer is taken back, and by just what it had added.
- The totals in the standings are the sums of what each lead adds as it now stands. A decline or a
  disqualification takes back exactly what that lead had added, and can't do so twice.
- The standings list everyone with a weight or a total in the territory, once each. They balance:
  the fair shares add up to the same as the credits.

**Everything else stays as it was**
- Only `set_weight` and `set_available` change the roster, each just for its one person. They queue
  the offers that this person can no longer take and the stalled leads that they now can, and touch
  no other lead.
- A refused call changes nothing.
- `restore` accepts whatever `save` returned, with the same roster and the same leads in the same
  order, and refuses it if any one byte has changed. That rests on the standard library's claims
  about its byte format and its CRC-32.

The proofs stop at the edge of the library. They take the service's word for the time, for who is
away and for who owns an account, and they don't cover the generated Rust crate.

## What's only tested
- The text of each explanation, the kind of each refusal, the notices other than a deal's offers and
  stalls, the order of the standings, and that a restored dealer goes on to give the same answers.
  These are compared in full with a slow model, in tests/model.tests, among three people in two
  territories.
- That an explanation's figures, as they read, lead to the same person for the same reason.
- How notices and refusals read, that turns follow the weights over a long run, that a snapshot from
  an earlier version is restored, and the Rust caller.

## What's checked at run time
- A negative value is rejected. So is a time to answer that isn't positive, or is too long to hold,
  such as `Duration::MAX`.
- `restore` refuses a snapshot that's cut short, fails its checksum or repeats a lead. It refuses an
  offer that isn't to the first in its line, or whose line is out of order, repeats someone, has
  someone who was left out or has the wrong shares. It also refuses an open offer to someone who
  isn't eligible, and a stalled lead that someone could take.
- The checksum catches accidents, and not forgery. A snapshot from an earlier version has none, so
  damage to one can go unnoticed. It's still restored, and the next `save` adds a checksum.
- The library panics if a total outgrows 128 bits, which would take ten trillion leads of the
  largest value, or if an id in one of its own indexes isn't what it expects.
