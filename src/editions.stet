// What has been published, which anyone may read.
import server/backend { User }
import ../share/catalog { Catalog }
import ./state { Edition, State }

pub data PublicEdition { number: Int, published_at: Moment, note: Text, catalog: Catalog }

fn shown(number: Int, take saved: Edition) -> PublicEdition {
  PublicEdition {
    number,
    published_at: saved.published_at,
    note: saved.note,
    catalog: saved.catalog,
  }
}

export query latest(_user: User?, db: State) -> PublicEdition? by anyone {
  number = db.editions.size()
  shown(number, try db.editions.get(number))
}
