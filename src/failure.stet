// How a command ends when it can't do what it was asked to.

pub table Outcome | exit_code: u8 {
  refused         | 1
  unreadable      | 2
  not_made        | 3
  unfinished      | 4
  output_lost     | 5
}

// `details` are listed below the message.
pub data Failure { outcome: Outcome, message: Text, details: List<Text> = [] }
