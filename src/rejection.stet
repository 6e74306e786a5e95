// Why a request was refused. The client is sent `ERR` and the case's name, and nothing changes.
pub type Rejection =
  | unknown_command
  | bad_arguments  // The command has too few words, or too many.
  | bad_serial
  | bad_section
  | repeated_string  // Two sections of a list overlap.
  | conflict         // Something different is already recorded under that name.
