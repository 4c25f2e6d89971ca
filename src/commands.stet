// Commands return their text for main to print, so a slow reader can't keep the folder locked.
import io
import ./folder
import ./job { Job }
import ./markups { Basis }
import ./money { BigCents, amount_text, big_amount_text }
import ./names { Name }
import ./options { Command }
import ./price_file
import ./prices { Entry, Quote }
import ./reports
import ./sessions
import ./store { Store }
import ./watch

fn init(store: Store) -> Text {
  store.create()
  "Started a job.\n"
}

// Every supplier with a quote in the job that was saved, and none in the one that was read, is
// named.
spec fn has_reported_new_suppliers() -> Bool {
  last Store.load returned job
    and last Store.save_job(_, saved) returned _
    and last reports.new_names(reported) returned _
    and every supplier: Name {
      if job.prices.has_no_quote_from(supplier) {
        saved.prices.has_no_quote_from(supplier) or reported.has(:supplier(supplier))
      }
    }
}

fn set_entry(store: Store, entry: Entry) -> Text {
  claim before Store.save_job(_, saved) {
    last Store.load returned job and saved.prices.follows(job.prices, :set(entry))
  }

  claim if succeeds { has_reported_new_suppliers() }

  new_names = store.change((edit job) => {
    names = job.prices.new_names([:set(entry)])
    job.update(:set(entry))
    names
  })

  reports.entry_saved(entry) + reports.new_names(new_names)
}

fn withdraw(store: Store, material: Name, supplier: Name) -> Text {
  claim before Store.save_job(_, saved) {
    last Store.load returned job and saved.prices.follows(job.prices, :withdraw(material, supplier))
  }

  store.change((edit job) => job.update(:withdraw(material, supplier)))
  reports.withdrawn(supplier, [material])
}

fn pull(store: Store, supplier: Name) -> Text {
  claim before Store.save_job(_, saved) {
    saved.prices.has_no_quote_from(supplier)
      and last Store.load returned job
      and saved.prices.follows(job.prices, :pull(supplier))
      and identical(saved.sections, job.sections)
  }

  materials = store.change((edit job) => {
    quoted = job.prices.materials_quoted_by(supplier)
    job.update(:pull(supplier))
    quoted
  })

  reports.withdrawn(supplier, materials)
}

// The file is read before the lock is taken, since it may be a slow pipe.
fn import_prices(store: Store, file: Path?) -> Text {
  // Every row of the file is in force in the job that's saved.
  claim before Store.save_job(_, saved) {
    last price_file.parse returned updates
      and every update in updates { saved.prices.has_in_force(update) }
  }

  claim if succeeds { has_reported_new_suppliers() }

  updates = price_file.parse(io.reader_or_stdin(file).read_all())
  new_names = store.change((edit job) => {
    names = job.prices.new_names(updates)
    spec earlier = job.prices
    for at, update in updates {
      invariant every done in 0..at { job.prices.has_in_force(updates[done]) }
      invariant every supplier: Name {
        if earlier.has_no_quote_from(supplier) {
          job.prices.has_no_quote_from(supplier) or names.has(:supplier(supplier))
        }
      }

      job.update(update)
    }

    names
  })

  "Saved {updates.size.with_noun("change", "changes")}.\n{reports.new_names(new_names)}"
}

fn open(store: Store, name: Name) -> Text {
  store.open_section(name)
  "Opened {name}.\n"
}

fn submit(store: Store, name: Name) -> Text {
  // What's judged is the section's own session, and what's saved is the job that accepted it.
  claim before Job.submit(job, submitted, sheet) {
    submitted == name
      and last Store.load_session(_, _, section) returned loaded
      and identical(loaded, sheet)
      and identical(job.sections.get(name), some(section))
  }

  claim before Store.save_job(_, saved) {
    saved.sections.get(name)?.accepted is some(sheet)
      and sheet.stands_on(saved.prices)
      and sheet.is_finished()
  }

  cost = store.change((edit job) => {
    sheet = store.load_session(name, job.section(name))
    job.submit(name, sheet)
    sheet.cost()
  })

  "Accepted {name} at {amount_text(cost)}.\n"
}

fn discard(store: Store, name: Name) -> Text {
  store.discard_session(name)
  "Discarded the work on {name} that hadn't been accepted.\n"
}

fn drop(store: Store, name: Name) -> Text {
  store.change((edit job) => job.drop_section(name))
  "Dropped {name} from the bid.\n"
}

fn set_markup(store: Store, name: Name, basis: Basis) -> Text {
  claim before Store.save_job(_, saved) { saved.markups.bases.get(name) == basis }

  is_new = store.change((edit job) => {
    was_set = job.markups.bases.has(name)
    job.set_markup(name, basis)
    not was_set
  })

  reports.markup_saved(name, basis, is_new)
}

fn remove_markup(store: Store, name: Name) -> Text {
  claim before Store.save_job(_, saved) { not saved.markups.bases.has(name) }

  store.change((edit job) => job.remove_markup(name))
  "Removed markup {name}.\n"
}

fn summary(store: Store) -> Text {
  job = store.load()
  reports.summary(job, store.revised_sections(job))
}

fn bid(store: Store) -> Text {
  job = store.load()
  reports.bid_form(job, job.bid_form(store.revised_sections(job)))
}

fn seal(store: Store, stated: BigCents) -> Text {
  store.seal(stated)
  "Sealed at {big_amount_text(stated)}.\n"
}

pub fn run(path: Path, wait: Duration, command: Command) -> Text {
  // Pricing and reading never take the folder's lock.
  claim if command is :look(_, _)
      | :line(_, _, _)
      | :remove(_, _)
      | :forget(_, _)
      | :refresh(_)
      | :show(_, _)
      | :prices
      | :summary
      | :watch
      | :bid {
    Store.lock never called
  }

  // A command that reports a change has saved it, and one that only reads saves nothing.
  claim match command {
    :init => if succeeds { Store.save_new returned _ }
    :rate(_, _)
      | :quantity(_, _)
      | :quote(_, _, _, _)
      | :withdraw(_, _)
      | :pull(_)
      | :import(_)
      | :open(_)
      | :submit(_)
      | :drop(_)
      | :markup(_, _)
      | :unmark(_)
      | :seal(_) => if succeeds { Store.save_job returned _ }
    :look(_, _)
      | :line(_, _, _)
      | :remove(_, _)
      | :forget(_, _)
      | :refresh(_)
      | :discard(_) => if succeeds { Store.save_session returned _ }
    :prices | :show(_, _) | :summary | :watch | :bid => folder.save never called
  }

  store = Store.open(path, wait, create: command is :init)
  match command {
    :init => init(store)
    :rate(material, price) => set_entry(store, :rate(material, price))
    :quantity(item, amount) => set_entry(store, :quantity(item, amount))
    :quote(material, supplier, price, terms) =>
      set_entry(store, :quote(material, supplier, Quote { price, lead: terms.lead }))
    :withdraw(material, supplier) => withdraw(store, material, supplier)
    :pull(supplier) => pull(store, supplier)
    :import(file) => import_prices(store, file.path())
    :prices => reports.price_list(store.load().prices)
    :open(section) => open(store, section)
    :look(section, topic) => sessions.look(store, section, topic.question())
    :line(section, label, pricing) => sessions.set_line(store, section, label, pricing.line())
    :remove(section, label) => sessions.remove_line(store, section, label)
    :forget(section, topic) => sessions.forget(store, section, topic.question())
    :show(section, version) => sessions.show(store, section, version.accepted)
    :submit(section) => submit(store, section)
    :refresh(section) => sessions.refresh(store, section)
    :discard(section) => discard(store, section)
    :drop(section) => drop(store, section)
    :markup(name, marking) => set_markup(store, name, marking.basis())
    :unmark(name) => remove_markup(store, name)
    :summary => summary(store)
    :watch => watch.until_sealed(store, path)
    :bid => bid(store)
    :seal(total) => seal(store, total.cents)
  }
}
