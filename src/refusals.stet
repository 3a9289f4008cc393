// Why a request can be refused. Each case's name is the word in its ERROR line, which README.md
// explains.
pub type Refusal =
  | holds_off
  | bad_request
  | name_used
  | unknown_hold
  | unknown_part
  | unknown_machine
  | not_in_job
  | reply_too_large
  | not_offered
  | would_not_last
  | not_saved
