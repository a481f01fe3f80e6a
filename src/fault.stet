// Why a printer can't be used. The words follow "the grill printer".
pub table Fault | words: LogLine {
  out_of_paper  | "is out of paper"
  cover_open    | "has its cover open"
  jammed        | "is jammed or has an error"
  disconnected  | "can't be reached"
  silent        | "isn't answering"
  unconfirmed   | "didn't confirm a print"
}
