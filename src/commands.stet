// Each command returns its text and prints nothing, so a slow reader can't keep the folder locked.
import ./options { Command }
import ./prices { Quote, Update }
import ./reports
import ./store { Store }

fn init(store: Store) -> Text {
  store.create()
  "Started a job.\n"
}

fn update_prices(store: Store, update: Update) -> Text {
  store.change((edit job) => job.update(update))
  reports.updated(update)
}

pub fn run(store: Store, command: Command) -> Text {
  match command {
    :init => init(store)
    :rate(material, price) => update_prices(store, :rate(material, price))
    :quantity(item, amount) => update_prices(store, :quantity(item, amount))
    :quote(material, supplier, price, terms) =>
      update_prices(store, :quote(material, supplier, Quote { price, lead: terms.lead }))
    :withdraw(material, supplier) => update_prices(store, :withdraw(material, supplier))
    :prices => reports.price_list(store.load().prices)
  }
}
