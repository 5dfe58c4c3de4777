// The number as a user would type it, with both its decimals.
pub fn written(number: Hundredths) -> Text { "{number / 100}.{(number % 100).zero_pad(2)}" }
