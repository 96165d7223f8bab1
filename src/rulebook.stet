// The plant's private draft, from which each edition is made.
import ../share/choices { Choice }

// A choice stays out of every edition until it's marked ready.
pub data Entry { choice: Choice, is_ready: Bool = false }

// The entries are in the order that they're shown in.
pub data Rulebook { entries: List<Entry> = [] }
