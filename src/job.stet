// One job's shared state, and the rules for changing it.
import json { Json }
import ./names { Name }
import ./prices { Prices, Update }

pub type Job { pub readonly prices: Prices = Prices {} }

pub Job is Json { is_saved = true }

pub type Refusal = no_quote(material: Name, supplier: Name)

pub Refusal is Shown {
  fn text(self) -> Text {
    match self {
      :no_quote(material, supplier) => "{supplier} has no quote for {material}"
    }
  }
}

pub fn Job.new() -> Job { Job {} }

pub fn Job.update(edit self, update: Update) {
  // A mistyped withdrawal would leave the real quote on offer, so the buyer has to hear of it.
  if update is :withdraw(material, supplier) and @prices.find_quote(material, supplier) is none {
    fail Refusal.no_quote(material, supplier)
  }

  @prices.apply(update)
}
