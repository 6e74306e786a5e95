// Why a request was refused. The client is sent `ERR` and the case's name, and nothing changes.
pub type Rejection =
  | unknown_command
  | bad_arguments  // The command has too few words, or too many.
  | bad_serial
  | bad_section
  | bad_string
  | bad_time
  | bad_peak
  | too_many_peaks
  | repeated_string  // Two sections of a list overlap.
  | unknown_piano
  | unlisted_string
  | unknown_strike
  | newest_strike  // It can't be withdrawn until the string has been struck again.
  | future_time
  | too_many_strikes
  | conflict  // Something different is already recorded under that name.
