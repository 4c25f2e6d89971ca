// What the commands print.
import unicode
import ./money { price_text, quantity_text }
import ./prices { Days, Prices, Update }

fn days_text(days: Days) -> Text { days.with_noun("day", "days") }

// The cells that describe an update: its kind, its name, its number, and for a quote, its terms.
fn update_row(update: Update) -> List<Text> {
  match update {
    :rate(material, price) => ["rate", "{material}", price_text(price)]
    :quantity(item, amount) => ["quantity", "{item}", quantity_text(amount)]
    :quote(material, supplier, quote) => {
      lead = if quote.lead is some(days) { " in {days_text(days)}" } else { "" }
      ["quote", "{material}", price_text(quote.price), "from {supplier}{lead}"]
    }
    :withdraw(material, supplier) => ["quote", "{material}", "withdrawn", "by {supplier}"]
  }
}

pub fn updated(update: Update) -> Text { "Saved: {update_row(update).join(" ")}\n" }

pub fn price_list(prices: Prices) -> Text {
  var rows = List<List<Text>>()
  for item in prices.quantities.keys().sorted() {
    rows.push(update_row(:quantity(item, prices.quantities[item])))
  }

  for material in prices.rates.keys().sorted() {
    rows.push(update_row(:rate(material, prices.rates[material])))
  }

  for material in prices.quotes.keys().sorted() {
    for offer in prices.quotes[material].entry_list().sorted_by(offer => offer.value.price) {
      rows.push(update_row(:quote(material, offer.key, offer.value)))
    }
  }

  if rows.is_empty() { return "There are no prices yet.\n" }
  unicode.format_table(rows, [:left, :left, :right])
}
