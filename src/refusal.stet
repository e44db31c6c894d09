// Why a request was turned down. A refused request changes nothing, except that the printing of a
// void is recorded.
//
// A line that isn't a request ends the connection, since the client may be speaking another
// protocol, and its later lines mustn't run as commands.
pub table Refusal  | ends_connection: Bool {
  bad_request      | true
  bad_token        | true
  try_later        | true
  forbidden        | false
  bad_reference    | false
  bad_amount       | false
  amount_too_large | false
  bad_payee        | false
  reference_reused | false
  unknown_number   | false
  already_printed  | false
  already_voided   | false
  register_behind  | false
  bad_month        | false
  wrong_month      | false
  unknown_month    | false
  bad_note         | false
  not_voided       | false
  already_noted    | false
}
