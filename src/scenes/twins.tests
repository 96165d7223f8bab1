// An earlier release let two choices of one part have names that now count as the same.
import test_tabs
import server/private_rows { Private }
import server/rules
import server/saved_state
import server/scenarios { TestClient, anonymous, kill, main_host, start }
import server/store
import ../../share/catalog { Catalog, combination_count }
import ../../share/choices { Details }
import ../changes
import ../draft
import ../main { play }
import ../publishing
import ../rulebook { new_choice, Entry, Rulebook }
import ../sample
import ../state { Edition, plant }
import ../testing/setups { manager }
import ../testing/steps {
  add_clash, change_details, delete_choices, edition_in_force, listed_choice, publish_draft,
}
import ../typesetting { catalog_of }

with scenarios, test_tabs

// The two tables that matter here, without today's rules.
type Earlier {
  rulebook: store.Table<Text, Private<Rulebook>> = store.Table(),
  editions: store.Table<Int, Edition> = store.Table(),
}

Earlier is store.Tables

Earlier is saved_state.Stored {
  fn rules(_before: Earlier, _after: Earlier, edit _tx: saved_state.Tx) {}
}

const earlier = saved_state.Database<Earlier>.new()

fn edition(before: Catalog, take catalog: Catalog) -> Edition {
  Edition {
    changes: changes.between(before, catalog),
    catalog,
    note: "",
    published_at: Moment.epoch(),
    publisher_id: "",
  }
}

// Restarts the server on data whose draft and edition 2 have the sample and a twin of its RD.
fn with_twins() -> TestClient {
  var book = sample.rulebook()
  twin = new_choice("R2", :tape, Details { name: "Red  polyester", look: :red })
  book.entries.push(Entry { choice: twin, is_ready: true })
  first = catalog_of(sample.rulebook())
  kill()
  main_host().run_function(() => {
    with saved_state.Store = earlier.open_in("earlier") {
      earlier.change(rules.no_caller(), (db, _) => {
        db.rulebook.put(plant, Private(plant, book))
        db.editions.put(1, edition(Catalog {}, first))
        db.editions.put(2, edition(first, catalog_of(book)))
      })
    }
  })

  start(["DATA=earlier"])
  manager()
}

test "saved twins open unchanged, and one can be renamed or deleted" {
  play(() => {
    mia = with_twins()
    expect edition_in_force().number == 2
      and combination_count(edition_in_force().catalog.rows) == 225
    expect edition_in_force().catalog.choice(:tape, "R2")?.details.name == "Red  polyester"
    expect listed_choice(mia, "R2").entry.choice.details.name == "Red  polyester"
    expect mia.send(Server.publishing.preview()).is_up_to_date

    if each(false, true) {
      change_details(mia, "R2", details => { details.name = "Scarlet polyester" })
    } else {
      delete_choices(mia, ["R2"])
      expect mia.send(Server.draft.restore_choice("R2")) fails e
        and e.message.ends_with("RD already has that name.")
    }

    publish_draft(mia)
    expect edition_in_force().number == 3
  })
}

test "saved twins stop no other edit, but neither can be given the name again" {
  play(() => {
    mia = with_twins()
    change_details(mia, each("RD", "R2"), details => { details.description = "Bright" })
    expect change_details(mia, "R2", details => { details.name = "Red polyester" }) fails e
      and e.message == "RD already has that name."
    mia.send(Server.draft.move_choice("R2", "RD"))
    add_clash(mia, "R2", "TW")
    publish_draft(mia)

    // Its part wouldn't tell it from its twin.
    expect anonymous().open_tab("/editions/3").is_visible("Red polyester R2 with Two-way TW")
  })
}
