// Why a request was turned down. A refused request changes nothing.
pub type Refusal = bad_request | bad_amount | amount_too_large | bad_payee
