// Offers sales leads by territory and weighted turn, and keeps the record of who is owed what.
