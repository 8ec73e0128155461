// Reads the options whose values have a form of their own.
import csv
import ../chain { Price }
import ./input { cell_options }

// An option's amount, which has the form and limits of a cost in costs.csv. It's read as a cell,
// since the command line would take forms that a cell doesn't, such as 1e2.
pub data Amount { price: Price }
data AmountRow { price: Price }

AmountRow is csv.Csv

pub Amount is Shown {
  fn text(self) -> Text { @price.text() }
}

pub Amount is FromText {
  misfit = "must be a number from 0 to 100,000,000, with at most 2 decimal places"

  fn read(text: Str) -> Amount? {
    var sheet = csv.Writer.for_programs(',')
    sheet.write_row(["price"])
    sheet.write_row([text])
    rows = csv.decode<AmountRow>(sheet.take_text(), ',', cell_options) catch _ { return none }
    rows.first().map(row => Amount { price: row.price })
  }
}

// An option's parcel numbers, without leading zeros. They stay as text because one that's too large
// for an Int is still just a parcel that the plan doesn't have.
pub data ParcelNumbers { numerals: List<Text> }

pub ParcelNumbers is Shown {
  fn text(self) -> Text { @numerals.join(",") }
}

pub ParcelNumbers is FromText {
  misfit = "must be whole numbers from 1, separated by commas"

  fn read(text: Str) -> ParcelNumbers? {
    var numerals = List<Text>()
    for part in text.split(',') {
      numeral = part[part.bytes.skip(0, "0")..]
      if numeral.is_empty() or not numeral.bytes.all(byte => byte.is_digit()) { return none }
      numerals.push(numeral)
    }

    ParcelNumbers { numerals }
  }
}

pub data NoSuchParcel { numeral: Text }

// Returns all of the numbers that were given, or fails with the lowest that's above `parcel_count`.
pub fn parcel_numbers(given: [ParcelNumbers], parcel_count: Int) -> Set<Int> {
  var numbers = Set<Int>()
  for numeral in given.flat_map(each => each.numerals).sorted_by(each => (each.size, each[..])) {
    number = numeral.to_int() else fail NoSuchParcel { numeral }
    if number > parcel_count { fail NoSuchParcel { numeral } }
    _ = numbers.add(number)
  }

  numbers
}
