// The pouches that a user may see, and how each of them stands.
import fields
import extra/text_order
import server/backend { User }
import ./access { ClientPouch }
import ./account
import ./state { State }

pub data Summary { key id: Text, property: Text, hook: Text, contents: Text, client: Text }

pub Summary is fields.Fields

// These are in the order of their hooks, so A2 comes before A10.
export query list(user: User, db: State) -> List<Summary> {
  var summaries = access.pouches(db, user).map(pouch => summary(db, pouch))
  text_order.sort_by(edit summaries, it => it.hook)
  summaries
}

fn summary(db: State, pouch: ClientPouch) -> Summary {
  Summary {
    id: pouch.id,
    property: pouch.details.property,
    hook: pouch.details.hook,
    contents: pouch.details.contents,
    client: account.name_of(db, pouch.client_id),
  }
}
