// The command line. The comments beside its fields and cases are the text of --help.
import cli
import ./money { Figure }
import ./names { Name }
import ./prices { Days }

// Prices one job's sections in a shared folder, and accepts each only on current prices.
pub data Options {
  job: cli.File?,        // the shared folder, or else $BIDDAY_JOB, or else the current folder
  wait: Duration = 10s,  // how long to wait if the folder is locked
  command: Command,
}

pub Options is cli.Cli { job as "-j --job FOLDER", command as "COMMAND" }

pub type Command =
  | init  // start a job in the folder
  | rate(material: Name, price: Figure)  // set a material's rate
  | quantity(item: Name, amount: Figure)  // set a measured quantity
  | quote(material: Name, supplier: Name, price: Figure, Terms)  // add or replace a quote
  | withdraw(material: Name, supplier: Name)  // take a quote off offer
  | prices  // list all rates, quantities and quotes, outside any session

pub data Terms {
  lead: Days?,  // the lead time
}

pub Terms is cli.Cli { lead as "--lead DAYS" }
