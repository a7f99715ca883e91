// The ways that a run is refused. A refused run has created, changed and removed nothing.
//
// The only other failure is an `io.Error`, from the output folder or from printing.
pub type Refusal =
  | bad_input(Text)  // A recording or a pack is at fault, or a take would be lost.
  | blocked(Text)    // A folder, a link or a pipe is where a file has to go.
