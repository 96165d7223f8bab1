// Where staff enter the choices for each part.
import ../../share/choices { Part }
import ../../src/draft
import ./layout { Shell }

view ChoicesScreen() at "/draft" in Shell {
  live overview = await Server.draft.overview()
  live entries = @overview.choices.map(listed => listed.entry)

  <title>"Choices"</title>
  for part in Part.all {
    <section>
      <h2>{part.label}</h2>
      <ul class="list">
        for entry in @entries if entry.choice.part == part key entry.choice.code {
          <li>{entry.choice.details.name}</li>
        }
      </ul>
    </section>
  }
}
