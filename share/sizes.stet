// Amounts of data. They're exact, so a picture either fits or doesn't, with no rounding between.
pub type Gigabytes = Decimal(1)
