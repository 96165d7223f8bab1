// Says whether an edition is the one to order from, on a screen or on paper.
import time
import ../../share/dates { day_text }
import ../../src/editions { PublicEdition, Status }

table words_for(status: Status) -> (Str, Str) {
  :upcoming  => ("Upcoming", "from")
  :in_force  => ("In force", "from")
  :replaced  => ("Replaced", "started on")
  :cancelled => ("Cancelled", "was to start on")
}

pub view StatusLine(status: Status, starts_on: time.Date) {
  <span class="edition-status">
    <span class="badge" class.primary={status is :in_force} class.warning={status is :upcoming}>
      {words_for(status).0}
    </span>
    " {words_for(status).1} {day_text(starts_on)} (UTC)"
  </span>
}

// Points from the edition in force to the upcoming one, and from any other to the one in force.
pub view Signpost(edition: PublicEdition) {
  if edition.upcoming is some(next) {
    <p class="alert signpost">
      <span>
        <a href="/editions/{next.number}">"Edition {next.number}"</a>
        " is upcoming, and replaces this one on {day_text(next.starts_on)} (UTC)."
      </span>
    </p>
  } else if edition.status is not :in_force {
    <p class="alert warning signpost">
      <span>
        match edition.status {
          :upcoming => "This edition isn't in force yet."
          :cancelled => "This edition was cancelled before it came into force."
          else => "This edition has been replaced."
        }
        " Please order from "<a href="/table">"edition {edition.number_in_force}"</a>"."
      </span>
    </p>
  }
}
