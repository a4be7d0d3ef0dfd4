// An event's figures, as the server gives them to someone.
import server/scenarios { TestClient }
import ../../share/bill { Bill }
import ../../share/summary { Position }
import ../events

pub fn position(client: TestClient, id: Str) -> Position {
  client.send(Server.events.one(id)).position
}

// Returns the meals, the number billed, and the number that's been asked for.
pub fn figures(client: TestClient, id: Str) -> (Int, Int, Int?) {
  Position { standing, request, .. } = position(client, id)
  (standing.count, standing.billed(), request?.guests)
}

pub fn range_of(client: TestClient, id: Str) -> (Int, Int) {
  standing = position(client, id).standing
  (standing.floor, standing.top())
}

// In the menu's order.
pub fn numbers(client: TestClient, id: Str) -> List<Int> {
  summary = client.send(Server.events.one(id))
  summary.details.menu().map(it => summary.position.standing.meals().number(it.id))
}

pub fn caps(client: TestClient, id: Str) -> List<Int> {
  position(client, id).caps.map(it => it.guests)
}

// The amount billed, and the least amount.
pub fn amounts(client: TestClient, id: Str) -> Text {
  owed = Bill(client.send(Server.events.one(id)).order())
  "{owed.amount()}, least {owed.least_amount}"
}
