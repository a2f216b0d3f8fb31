// The numbers that an alert watches. They're exact, so a reading that equals a threshold is never
// rounded to the wrong side of it.

pub type Thousandths = Decimal(3)

// A plain Decimal would fill a field with "90.000", which half the world reads as ninety thousand.
type Plain = Decimal(3)

pub Thousandths is Shown {
  fn text(self) -> Text { Plain.units(@units).text().without_trailing_zeros() }
}

pub Thousandths is FromText {
  is_number = true
  misfit = "must be a plain number, such as 1200.5, with up to three decimal places"

  fn read(text: Str) -> Thousandths? { Thousandths.units((try Plain.read(text.trim())).units) }
}

// A reading or a threshold. The limit keeps it exact in a browser.
pub type Reading = Thousandths
  where -1_000_000_000_000 <= it <= 1_000_000_000_000, "Enter a number of up to a trillion."

// Writes a reading as an engineer would, as in "1,200 ms" or "2.5%".
pub fn written(reading: Thousandths, unit: Str = "") -> Text {
  number = "{reading}".with_commas()
  if unit.is_empty() or unit.starts_with("%") { "{number}{unit}" } else { "{number} {unit}" }
}

expect written(1200, "ms") == "1,200 ms"
expect written(2.5, "%") == "2.5%"
expect written(-0.125) == "-0.125"
