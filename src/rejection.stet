// Why a request was turned down. The client gets "ERR", a code and an explanation.

// Two sources that a reviewer declared different.
pub data Declaration { a: Text, b: Text, reviewer: Text }

pub type Rejection =
  | not_signed_in
  | unknown_command
  | bad_request(why: Text)
  | no_system(name: Text)
  | no_source(id: Text)
  | id_taken(id: Text)
  | future_date(id: Text)
  | different(Declaration)
  | differ_dropped(a: Text, b: Text)
  | together(a: Text, b: Text)
  | too_many_sources(limit: Int)
  | not_merged(id: Text)
  | joined_since(id: Text, reviewer: Text)
  | separated_since(id: Text, reviewer: Text)
  | reunited(a: Text, b: Text)
  | no_cursor
  | no_page
  | no_export
  | no_mark(present: Int)
  | no_transaction
  | in_transaction
  | transaction_full
  | conflict(decision_number: Int, reason: Rejection)
  | busy
  | not_saved
  | maybe_saved

pub fn Rejection.reply(self) -> Text { "ERR {@code()} {@explanation()}" }

fn Rejection.code(self) -> Str {
  match self {
    :not_signed_in => "not_signed_in"
    :unknown_command => "unknown_command"
    :bad_request(_) => "bad_request"
    :no_system(_) => "no_system"
    :no_source(_) => "no_source"
    :id_taken(_) => "id_taken"
    :future_date(_) => "future_date"
    :different(_) => "different"
    :differ_dropped(_, _) => "differ_dropped"
    :together(_, _) => "together"
    :too_many_sources(_) => "too_many_sources"
    :not_merged(_) => "not_merged"
    :no_cursor => "no_cursor"
    :no_page => "no_page"
    :no_export => "no_export"
    :no_mark(_) => "no_mark"
    :no_transaction => "no_transaction"
    :in_transaction => "in_transaction"
    :transaction_full => "transaction_full"
    :conflict(_, _) | :joined_since(_, _) | :separated_since(_, _) | :reunited(_, _) => "conflict"
    :busy => "busy"
    :not_saved => "not_saved"
    :maybe_saved => "maybe_saved"
  }
}

fn Rejection.explanation(self) -> Text {
  match self {
    :not_signed_in => "begin with LOGIN and a reviewer's token"
    :unknown_command => "that isn't a command"
    :bad_request(why) => why
    :no_system(name) => "{name} hasn't been given a trust level"
    :no_source(id) => "{id} hasn't been imported"
    :id_taken(id) => "{id} was imported with other contents"
    :future_date(id) => "{id} is dated after tomorrow"
    :different(Declaration { a, b, reviewer }) => "{reviewer} declared {a} and {b} different"
    :differ_dropped(a, b) => "{a} and {b} were declared different in your failed commit"
    :together(a, b) => "{a} and {b} are in the same record"
    :too_many_sources(limit) => "a record can have at most {limit} sources"
    :not_merged(id) => "{id} is on its own"
    :joined_since(id, reviewer) => "{reviewer} has joined {id} since you began"
    :separated_since(id, reviewer) => "{reviewer} has separated {id} since you began"
    :reunited(a, b) => "a join since you began would put {a} and {b} back together"
    :no_cursor => "send CURSOR first"
    :no_page => "send FETCH first"
    :no_export => "send EXPORT first"
    :no_mark(present) => "the present mark is {present}, so take a whole export"
    :no_transaction => "send BEGIN first"
    :in_transaction => "send COMMIT or ROLLBACK first"
    :transaction_full => "commit these decisions before making more"
    :conflict(number, reason) => "decision {number}: {reason.explanation()}"
    :busy => "try again later"
    :not_saved => "nothing was saved, so try again later"
    :maybe_saved => "saving failed partway, so check whether it took effect"
  }
}
