// The commands that an estimator prices with. None of them takes the folder's lock.
import ./job { Refusal }
import ./names { Name }
import ./prices { Question }
import ./reports
import ./review { review }
import ./sheet { Line }
import ./store { Store }

pub fn look(store: Store, name: Name, question: Question) -> Text {
  store.change_session(name, (edit sheet, prices) => {
    sheet.consult(prices, question)
    reports.reading(sheet, prices, question)
  })
}

pub fn set_line(store: Store, name: Name, label: Name, line: Line) -> Text {
  store.change_session(name, (edit sheet, prices) => {
    replaced = sheet.lines.get(label)
    sheet.set_line(prices, label, line)
    reports.line(sheet, prices, label, replaced)
  })
}

pub fn remove_line(store: Store, name: Name, label: Name) -> Text {
  store.change_session(name, (edit sheet, _) => {
    sheet.remove_line(label)
    "Removed {label}. What it consulted is still on record.\n"
  })
}

pub fn forget(store: Store, name: Name, question: Question) -> Text {
  store.change_session(name, (edit sheet, _) => {
    sheet.forget(question)
    "That reading is no longer on record.\n"
  })
}

pub fn refresh(store: Store, name: Name) -> Text {
  store.change_session(name, (edit sheet, prices) => {
    found = review(sheet, prices)
    if found.changes.is_empty() { return "Nothing that {name} consulted has changed.\n" }

    sheet = found.after
    "Repriced {name}. It still has to be submitted.\n{reports.changes(found)}"
  })
}

// A sealed bid needs no sessions, so its sections are shown as they were accepted.
pub fn show(store: Store, name: Name, as_accepted: Bool) -> Text {
  job = store.load()
  section = job.section(name)
  if not as_accepted and job.sealed_bid is none {
    return reports.worksheet(store.load_session(name, section), job.prices)
  }

  reports.worksheet(section.accepted else fail Refusal.never_accepted(name), job.prices)
}
