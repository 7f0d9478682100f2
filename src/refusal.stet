// Why a request was refused. The case's name is the code that the client sees.
pub table Refusal      | message: Str {
  negative_uncertainty | "an uncertainty can't be negative"
  unknown_handle       | "this connection holds no such handle"
}
