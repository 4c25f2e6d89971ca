// The commands that an estimator prices with. None of them takes the folder's lock.
import ./names { Name }
import ./prices { Prices, Question }
import ./reports
import ./sheet { Line, Sheet }
import ./store { Store }

// Edits a section's session against one snapshot of the prices, and returns both.
fn edit_sheet<E>(
  store: Store,
  name: Name,
  change: readonly fn(edit Sheet, Prices) fails E,
) -> (Sheet, Prices) {
  job = store.load()
  sheet = store.change_session(job.section(name), (edit sheet) => change(edit sheet, job.prices))
  (sheet, job.prices)
}

pub fn look(store: Store, name: Name, question: Question) -> Text {
  (saved, snapshot) =
    edit_sheet(store, name, (edit sheet, prices) => { sheet.consult(prices, question) })
  reports.reading(saved, snapshot, question)
}

pub fn set_line(store: Store, name: Name, label: Name, line: Line) -> Text {
  (saved, snapshot) =
    edit_sheet(store, name, (edit sheet, prices) => { sheet.set_line(prices, label, line) })
  reports.line(saved, snapshot, label)
}

pub fn remove_line(store: Store, name: Name, label: Name) -> Text {
  _ = edit_sheet(store, name, (edit sheet, _) => sheet.remove_line(label))
  "Removed {label}. What it consulted is still on record.\n"
}

pub fn forget(store: Store, name: Name, question: Question) -> Text {
  _ = edit_sheet(store, name, (edit sheet, _) => sheet.forget(question))
  "That reading is no longer on record.\n"
}

pub fn show(store: Store, name: Name) -> Text {
  job = store.load()
  reports.worksheet(store.load_session(job.section(name)), job.prices)
}
