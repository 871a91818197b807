// The two ways in which any command may be refused. `main` prints them.

// The failure for a command that can't go ahead.
pub data Refusal { message: Text }

// The failure for a register that can't be trusted. It has a line for each mistake.
pub data Mistakes { lines: List<Text> }
