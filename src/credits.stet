// How a batch changed the hours that parts are charged.
import ./name { Name }
import ./units { Hours }
import ./yard { Yard }

// `hours` is negative if a late record or a withdrawal took some back.
pub data Credit { part: Name, hours: Hours, since_new: Hours }

// Returns a credit for each part whose hours changed, in order of name. There are none if there's
// no earlier yard to compare with.
pub fn between(before: Yard?, after: Yard) -> List<Credit> {
  earlier = before else return []

  var credits = List<Credit>()
  for name in after.parts.keys().sorted() {
    since_new = hours_since_new(after, name)
    hours = since_new - hours_since_new(earlier, name)
    if hours != 0 { credits.push(Credit { part: name, hours, since_new }) }
  }

  credits
}

fn hours_since_new(state: Yard, name: Name) -> Hours {
  if state.parts.get(name) is some(part) { state.hours_since(part, part.new_at) } else { 0 }
}
