// What the scenes share.
import email { Email }
import server/scenarios { TestClient }
import ../share/cover { Cover }
import ./account { joined }
import ./family { Contact }
import ./books

// Someone who has joined and started a book.
pub fn keeper(name: Str = "Rose", zone: Str = "UTC") -> TestClient {
  client = joined(name)
  client.send(Server.books.start(zone, Cover { title: "{name}'s Book" }))
  client
}

pub fn contact(name: Str, address: Str) -> Contact { Contact { name, email: Email.read(address) } }

// Returns the new relative's id.
pub fn add_relative(keeper: TestClient, name: Str) -> Text {
  keeper.send(Server.family.add(contact(name, "{name}@example.com")))
}
