//! Prints the library's reports, in a form that can be shown to a rep.

use stet_dealer::{Entry, Event, Lead, Pass, Row, Standing, Totals, AMOUNT_PER_UNIT};

pub fn print_standings(rows: &[Standing]) {
    let units = |amount: i128| amount as f64 / AMOUNT_PER_UNIT as f64;
    println!("  person  weight  fair share      credit      behind    accounts");
    for row in rows {
        println!(
            "  {:<6} {:>7} {:>11.2} {:>11.2} {:>11.2} {:>11.2}",
            row.person,
            row.weight,
            units(row.totals.fair_share),
            units(row.totals.credit),
            units(row.behind),
            units(row.totals.account_credit),
        );
    }
}

pub fn print_stalled(leads: &[Lead]) {
    if leads.is_empty() {
        println!("  No lead is stalled.");
    }
    for lead in leads {
        println!("  {} is stalled in {}, worth {}", lead.id, lead.territory, lead.value);
        for (person, pass) in &lead.passes {
            match pass {
                Pass::Declined => println!("    {person} declined it"),
                Pass::MissedDeadline => println!("    {person} missed its deadline"),
            }
        }
    }
}

pub fn print_history(lead: &str, events: &[Event]) {
    if events.is_empty() {
        println!("  Nothing is recorded for {lead}.");
    }
    for event in events {
        println!("  In {}: {event}", period_name(event.period.as_deref()));
        if let Some(terms) = &event.terms {
            terms.explanation.lines().for_each(|line| println!("    {line}"));
        }
    }
}

pub fn print_statement(territory: &str, period: Option<&str>, rows: &[Row]) {
    println!("  Statement for {territory} in {}", period_name(period));
    if rows.is_empty() {
        println!("  Everyone is level, and nobody had a lead or a share of one.");
    }
    for row in rows {
        let end = if period.is_some() { "ended" } else { "is now" };
        let (before, after) = (position(row.behind_at_start), position(row.behind_at_end));
        println!("  {} started {before} and {end} {after}", row.person);
        print_columns("", HEADINGS);
        print_columns("added", parts(&row.added).map(figure));
        print_columns("taken back", parts(&row.taken_back).map(figure));
        let events = &row.events;
        for (kind, tally) in [
            ("offered", &events.offered),
            ("accepted", &events.accepted),
            ("declined", &events.declined),
            ("missed", &events.missed),
            ("withdrawn", &events.withdrawn),
            ("assigned", &events.assigned),
            ("disqualified", &events.disqualified),
            ("corrected", &events.corrected),
        ] {
            if tally.count > 0 {
                println!("    {} {kind}, worth {}", tally.count, figure(tally.value));
            }
        }
    }
}

pub fn print_entries(territory: &str, period: Option<&str>, person: &str, entries: &[Entry]) {
    println!("  Entries for {person} in {territory} in {}", period_name(period));
    print_columns("", HEADINGS);
    for entry in entries {
        print_columns(&entry.to_string(), parts(&entry.change).map(signed));
    }
    let net = [0, 1, 2].map(|at| entries.iter().map(|entry| parts(&entry.change)[at]).sum());
    print_columns("net change", net.map(signed));
}

const HEADINGS: [&str; 3] = ["fair share", "credit", "account credit"];

fn parts(totals: &Totals) -> [i128; 3] {
    [totals.fair_share, totals.credit, totals.account_credit]
}

fn print_columns(label: &str, [fair_share, credit, account]: [impl std::fmt::Display; 3]) {
    println!("    {label:<44} {fair_share:>11} {credit:>11} {account:>15}");
}

fn period_name(period: Option<&str>) -> &str {
    period.unwrap_or("the open period")
}

fn position(behind: i128) -> String {
    match behind.signum() {
        0 => "level".into(),
        1 => format!("{} behind", figure(behind)),
        _ => format!("{} ahead", figure(behind)),
    }
}

fn signed(amount: i128) -> String {
    match amount.signum() {
        0 => figure(amount),
        1 => format!("+{}", figure(amount)),
        _ => format!("-{}", figure(amount)),
    }
}

/// Leaves out the sign. It has two places, or all six if it needs more, since a rep who adds up
/// rounded figures wouldn't get the total.
fn figure(amount: i128) -> String {
    let unit = i128::from(AMOUNT_PER_UNIT);
    let (whole, millionths) = (amount.abs() / unit, amount.abs() % unit);
    if millionths % 10_000 == 0 {
        format!("{whole}.{:02}", millionths / 10_000)
    } else {
        format!("{whole}.{millionths:06}")
    }
}
