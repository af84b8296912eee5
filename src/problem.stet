// The reasons why no quote can be made.
import time { Date }

pub type Problem =
  | listed_twice(kind: Kind, name: Text)
  | unknown(kind: Kind, name: Text, named_by: Text)
  | before_its_lot(record: Text, lot: Text)
  | upgraded_too_often(lot: Text)
  | upgrade_cycle(upgrade: Text)
  | wrong_quantity(contract: Text, covered: Int, lot: Text, held: Int)
  | after_conversion(lot: Text)
  | signed_after_conversion(contract: Text)
  | renewal_too_soon(earliest: Date)
  | too_large(what: Text)

pub type Kind = edition | product | lot | contract | installation

pub Problem is Shown {
  fn text(self) -> Text {
    match self {
      :listed_twice(kind, name) => "{kind.name} {name} is listed twice"
      :unknown(kind, name, named_by) => "{named_by} names an unknown {kind.name}, {name}"
      :before_its_lot(record, lot) => "{record} is dated before its lot, {lot}"
      :upgraded_too_often(lot) => "upgrades consume more licenses than lot {lot} has"
      :upgrade_cycle(upgrade) => "upgrade {upgrade} doesn't lead back to a purchase"
      :wrong_quantity(contract, covered, lot, held) => {
        "contract {contract} has a quantity of {covered}, but lot {lot} had {held} at signing"
      }
      :after_conversion(lot) => "lot {lot} is dated after the conversion"
      :signed_after_conversion(contract) => "contract {contract} is signed after the conversion"
      :renewal_too_soon(earliest) => "the renewal date can't be before {earliest}"
      :too_large(what) => "{what} is too large to work out"
    }
  }
}
