// Writes the lines that clients are sent. README.md describes them.
import ./association { Role }
import ./pricing { Price }

pub fn role(given: Role) -> Text {
  match given {
    :treasurer => "treasurer"
    :member(family) => "member {family}"
    :phone => "phone"
  }
}

pub fn price(given: Price) -> Text {
  "rate={given.per_minute} steps={given.first_step}/{given.step}"
}
