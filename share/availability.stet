// Whether a priest can take a prayer. `State.availability` decides it.

// From best to worst, which is the order in which priests are offered. If several apply to a
// priest, the worst is his.
pub table Availability | label: Str {
  free                 | "free"
  busy                 | "busy"
  away                 | "away"
  off_duty             | "off duty"
}

// Whether a rota gives a prayer to its regular priest, or else why he can't take it.
pub type Verdict = given | missed(Availability)

// It's sent as one word, such as "given" or "away".
pub Verdict is Shown, FromText {
  fn text(self) -> Text {
    match self {
      :given => "given"
      :missed(reason) => reason.name
    }
  }

  fn read(text: Str) -> Verdict? {
    if text == "given" { :given } else { :missed(try Availability.from_name(text)) }
  }
}
