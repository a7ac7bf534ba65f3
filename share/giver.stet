// Who gave a gift. A form merges two owners' corrections field by field, unless the fields are
// hidden, as these are. So it can't put one owner's name with the other's account.
import fields
import json

pub type Giver { name: Text, account_id: Text? }
pub Giver is fields.Fields, json.Json

// `account_id` is none if they have no account.
pub fn Giver.new(name: Str, account_id: Text? = none) -> Giver { Giver { name, account_id } }

pub fn Giver.name(self) -> Str { @name }
pub fn Giver.account_id(self) -> Text? { @account_id }
