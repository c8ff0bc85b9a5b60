// Where a conversation happened.

pub table Place | label: Str  | phrase: Str {
  lunch         | "Lunch"     | "at lunch"
  coffee        | "Coffee"    | "over coffee"
  corridor      | "Corridor"  | "in the corridor"
  desk          | "Desk"      | "at someone's desk"
  meeting       | "Meeting"   | "in a meeting"
  elsewhere     | "Elsewhere" | "in person"
}
