// What the company's systems say about its customers.
import json { Json }
import time

// A name fits in one word of a request.
pub type SystemName = Text where is_name(it), "must be 1 to 64 visible ASCII characters"
pub type SourceId = Text where is_name(it), "must be 1 to 64 visible ASCII characters"

fn is_name(text: Str) -> Bool { 1 <= text.size <= 64 and text.bytes.all(c => c is '!'..='~') }

pub type Trust = Int where 0 <= it <= 100

// A place that records are imported from, such as billing or the web shop.
pub data System { trust: Trust }

pub type Value = Text where it.size <= 500, "must be at most 500 bytes"

// One system's record of a customer, exactly as it was imported.
pub data Source {
  id: SourceId,
  system: SystemName,
  updated: time.Date,
  name: Value? = none,
  address: Value? = none,
  phone: Value? = none,
  email: Value? = none,
}

pub Source is Json

pub type Field = name | address | phone | email

pub fn Source.value_of(self, field: Field) -> Value? {
  match field {
    :name => @name
    :address => @address
    :phone => @phone
    :email => @email
  }
}
