// What product staff do to the draft.
import server/backend { User }
import ./access
import ./rulebook { Entry }
import ./state { State }

export query entries(user: User, db: State) -> List<Entry> { access.rulebook(db, user).entries }
