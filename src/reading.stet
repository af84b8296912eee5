// Reads the terms and the records from JSON, for the command and for other projects alike.
import json { Json }

// Why a text was refused. `what` is what it should have held.
pub data Malformed { what: Text, reason: Text }

pub Malformed is Shown {
  fn text(self) -> Text { "in {@what}: {@reason}" }
}

// An unknown field is refused, since a misspelled "upgrades" would bring consumed licenses back.
pub fn read_json<T: Json + Owned>(text: [u8], what: Str) -> T {
  json.decode_strict<T>(text) catch e { fail Malformed { what, reason: "{e}" } }
}
