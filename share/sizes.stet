// Amounts of data. They're exact, so a picture either fits or doesn't, with no rounding between.
pub type Gigabytes = Decimal(1)

// As in "12.5 GB" or "1,200 GB".
pub fn gb(amount: Gigabytes) -> Text {
  (whole, tenths) = ((amount.units / 10).with_commas(), amount.units % 10)
  if tenths == 0 { "{whole} GB" } else { "{whole}.{tenths} GB" }
}

expect gb(0) == "0 GB" and gb(0.5) == "0.5 GB" and gb(1200) == "1,200 GB"
