//! A small sales service. It reads a day's events from standard input, and prints the messages
//! that it would send. It keeps the customer records and the clock, and the library does the rest.

mod report;

use std::collections::HashMap;
use std::error::Error;
use std::io::stdin;
use std::process::ExitCode;
use std::time::{Duration, SystemTime};
use stet_dealer::{Dealer, NewLead, Notice};

type Result<T> = std::result::Result<T, Box<dyn Error>>;

const TIME_TO_ANSWER: Duration = Duration::from_secs(30 * 60);

/// The clock is simulated, and starts at 08:00 UTC on 15 January 2027.
const START: Duration = Duration::from_secs(1_800_000_000);

struct Desk {
    dealer: Dealer,
    account_owners: HashMap<String, String>,
    now: SystemTime,
}

impl Desk {
    fn handle(&mut self, event: &[&str]) -> Result<()> {
        let dealer = &mut self.dealer;
        match *event {
            ["weight", territory, person, weight] => {
                send(dealer.set_weight(territory, person, weight.parse()?)?)
            }
            ["away", person] => send(dealer.set_available(person, false)?),
            ["back", person] => send(dealer.set_available(person, true)?),
            ["account", account, owner] => {
                self.account_owners.insert(account.into(), owner.into());
            }
            ["lead", id, account, territory, value] => send(dealer.add_lead(&NewLead {
                id: id.into(),
                territory: territory.into(),
                value: value.parse()?,
                account_owner: self.account_owners.get(account).cloned(),
            })?),
            ["accept", lead, person] => dealer.accept(lead, person, self.now)?,
            ["decline", lead, person] => dealer.decline(lead, person)?,
            ["assign", lead, owner] => send(dealer.assign(lead, owner)?),
            ["again", lead] => dealer.offer_again(lead)?,
            ["disqualify", lead] => send(dealer.disqualify(lead)?),
            ["correct", lead, value] => dealer.correct_value(lead, value.parse()?)?,
            ["territory", lead, territory] => dealer.correct_territory(lead, territory)?,
            ["stalled"] => report::print_stalled(&dealer.stalled_leads()?),
            ["wait", minutes] => self.wait(minutes.parse()?)?,
            ["standings", territory] => report::print_standings(&dealer.standings(territory)?),
            ["close", name] => dealer.close_period(name)?,
            ["periods"] => dealer.closed_periods()?.iter().for_each(|name| println!("  {name}")),
            ["history", lead] => {
                report::print_history(lead, &dealer.history(lead)?.ok_or("there's no such lead")?)
            }
            // These two are about the open period, unless they end with the name of a closed one.
            ["statement", territory] | ["statement", territory, _] => {
                let period = event.get(2).copied();
                report::print_statement(territory, period, &dealer.statement(territory, period)?)
            }
            ["entries", territory, person] | ["entries", territory, person, _] => {
                let period = event.get(3).copied();
                let entries = dealer.entries(territory, period, person)?;
                report::print_entries(territory, period, person, &entries)
            }
            _ => return Err("unknown event".into()),
        }
        self.deal()
    }

    fn deal(&mut self) -> Result<()> {
        send(self.dealer.deal(self.now, TIME_TO_ANSWER.into())?);
        Ok(())
    }

    /// Stops at each deadline on the way, where a real service would set a timer.
    fn wait(&mut self, minutes: u32) -> Result<()> {
        let end = self.now + Duration::from_secs(60) * minutes;
        while let Some(deadline) = self.dealer.next_deadline()?.filter(|&at| at <= end) {
            self.now = deadline;
            self.deal()?;
        }
        self.now = end;
        Ok(())
    }
}

fn send(notices: Vec<Notice>) {
    for notice in notices {
        println!("  {notice}");
        if let Notice::Offered { explanation, .. } = &notice {
            explanation.lines().for_each(|line| println!("    {line}"));
        }
    }
}

fn main() -> Result<ExitCode> {
    let mut desk = Desk {
        dealer: Dealer::new()?,
        account_owners: HashMap::new(),
        now: SystemTime::UNIX_EPOCH + START,
    };
    let mut status = ExitCode::SUCCESS;
    for line in stdin().lines() {
        let line = line?;
        println!("{line}");
        let event: Vec<&str> = line.split_whitespace().collect();
        if event.is_empty() || event[0].starts_with('#') {
            continue;
        }
        if let Err(error) = desk.handle(&event) {
            println!("  refused: {error}");
            status = ExitCode::FAILURE;
        }
    }
    Ok(status)
}
