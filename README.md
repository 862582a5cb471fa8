# Sales Lead Dealer
A library, for a Rust sales service, that offers incoming leads by territory and weighted turn.
