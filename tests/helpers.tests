// What the tests of periods and of corrections share.

import codec
import /dealer { Dealer, NewLead }
import /src/ledger { Totals }
import /src/statement { Tally }
import /src/turn { Amount }

pub const start = Moment.from_seconds(1_800_000_000)
pub const window = 30m

pub fn pair() -> Dealer {
  var dealer = Dealer.new()
  for person in ["ann", "bob"] { _ = dealer.set_weight("north", person, 1) }
  dealer
}

pub fn report(edit dealer: Dealer, id: Str, value: Int) {
  _ = dealer.add_lead(NewLead { id, territory: "north", value, account_owner: none })
}

pub fn offer(edit dealer: Dealer, id: Str, value: Int) {
  report(edit dealer, id, value)
  _ = dealer.deal(start, window)
}

pub fn units(whole: Int) -> Amount { i128(whole) * 1_000_000 }

pub fn totals(fair_share: Int = 0, credit: Int = 0, account_credit: Int = 0) -> Totals {
  Totals {
    fair_share: units(fair_share),
    credit: units(credit),
    account_credit: units(account_credit),
  }
}

pub fn tally(count: Int, value: Int) -> Tally { Tally { count, value: units(value) } }

pub fn story(dealer: Dealer, lead: Str) -> Text {
  events = dealer.history(lead) else panic("the lead was reported")
  events.map(event => "{event.kind.name} {event.person else "nobody"}").join(", ")
}

pub fn from_hex(hex: Str) -> Dealer { Dealer.restore(codec.from_hex(hex) else panic("it's hex")) }

// The version before periods wrote this after Ann had accepted L1, worth 1,000. The one before
// that left out the checksum.
pub fn sold_before_periods() -> Dealer {
  body = "8226a542f4822741b1d362456e6f7274686443616e6e0143626f620160a1051915d85d949160b0a4"
    + "cd456e6f727468424c3119e80360c1802a84fc01894b42561761a204f155e456176119ce1b0065cd"
    + "1d0043616e6e011b0065cd1d0043626f62011e0052e2931765066043616e6e"
  from_hex(each("534c443130a5fccb", "") + body)
}
