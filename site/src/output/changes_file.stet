// Writes the list of price changes for a spreadsheet.
import csv
import ../rules/changes { Change }
import ./money { Currency, Money }

pub fn changes_file(changes: [Change], currency: Currency) -> Text {
  // Where prices have a decimal comma, a spreadsheet expects semicolons between its cells.
  separator: csv.Separator = if currency.point == "," { ';' } else { ',' }
  var sheet = csv.Writer.for_people(separator, [:words, :words, :words])
  sheet.write_row(["Section", "Item", "Size", "Old price", "New price", "Increase"])
  for change in changes {
    amounts =
      [change.was, change.now, change.now - change.was].map(cents => number(cents, currency))
    sheet.write_row([change.section, change.item, change.size] + amounts)
  }

  // Excel needs this mark to read the file as UTF-8.
  "\u{feff}{sheet.take_text()}"
}

// An amount has no sign, so that a spreadsheet can add it up.
fn number(cents: Int, currency: Currency) -> Text {
  Money { currency: :plain }.amount(cents).replace(".", currency.point)
}
