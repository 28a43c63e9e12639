// What the company's systems say about its customers.

// A name fits in one word of a request.
pub type SystemName = Text where is_name(it), "must be 1 to 64 visible ASCII characters"

fn is_name(text: Str) -> Bool { 1 <= text.size <= 64 and text.bytes.all(c => c is '!'..='~') }

pub type Trust = Int where 0 <= it <= 100

// A place that records are imported from, such as billing or the web shop.
pub data System { trust: Trust }
