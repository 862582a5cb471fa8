//! Runs the sales desk as a program.

use std::io::Write;
use std::process::{Command, Stdio};

/// Returns whether every event was taken, and what was printed.
fn run(events: &str) -> (bool, String) {
    let mut desk = Command::new(env!("CARGO_BIN_EXE_sales_desk"))
        .stdin(Stdio::piped())
        .stdout(Stdio::piped())
        .spawn()
        .unwrap();
    desk.stdin.take().unwrap().write_all(events.as_bytes()).unwrap();
    let output = desk.wait_with_output().unwrap();
    (output.status.success(), String::from_utf8(output.stdout).unwrap())
}

#[test]
fn the_sample_day_prints_its_transcript() {
    assert_eq!(run(include_str!("../day.txt")), (true, include_str!("../day.out").into()));
}

#[test]
fn a_refused_event_is_reported_and_the_desk_carries_on() {
    let (is_ok, printed) = run("accept L1 ann\nhello\nlead L1 acme north 5\n");
    assert!(!is_ok);
    assert_eq!(
        printed.lines().filter(|line| line.starts_with(' ')).collect::<Vec<_>>(),
        [
            "  refused: there's no such lead",
            "  refused: unknown event",
            "  L1 is waiting, since nobody is eligible",
        ]
    );
}

#[test]
fn a_bad_period_or_an_unknown_lead_is_refused() {
    let (is_ok, printed) =
        run("close Jan\nclose Jan\nstatement north Mar\nentries north ann Mar\nhistory L1\n");
    assert!(!is_ok);
    assert_eq!(
        printed.lines().filter(|line| line.starts_with(' ')).collect::<Vec<_>>(),
        [
            "  refused: a period with that name has already been closed",
            "  refused: no period with that name has been closed",
            "  refused: no period with that name has been closed",
            "  refused: there's no such lead",
        ]
    );
}

#[test]
fn a_statement_adds_up_as_it_reads_even_in_thirds() {
    let team = "weight n ann 1\nweight n bob 1\nweight n cy 1\n";
    let (_, printed) = run(&format!("{team}lead L1 acme n 100\nstatement n\n"));
    assert!(printed.contains("ann started level and is now 66.666666 ahead"));
    assert!(printed.contains("33.333334      100.00"));
}
