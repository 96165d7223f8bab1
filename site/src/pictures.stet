// Drawings of a choice. pictures.css gives each kind of teeth its shape, as a dashed line.
import ../../share/choices { Look }

// A small picture that goes beside a choice's name.
pub view Swatch(look: Look) {
  <svg class="swatch {look.name}" viewBox="-24 -24 48 48" aria-hidden="true">
    match look.part {
      :teeth => {
        <rect class="backing" x="-22" y="-22" width="44" height="44" rx="8"/>
        <path class="teeth" d="M-19 -4H19"/>
        <path class="teeth lower" d="M-19 4H19"/>
        <path class="seam" d="M-19 0H19"/>
      }
      :tape => {
        <rect class="outlined" x="-21" y="-21" width="42" height="42" rx="7" fill={look.color}/>
        <path class="stitches" d="M-15 -11H16M-15 11H16"/>
      }
      :slider => {
        <rect class="backing" x="-22" y="-22" width="44" height="44" rx="8"/>
        <g transform="rotate(50) scale(.46) translate(-36 0)"><Pull look={look}/></g>
      }
      :finish => {
        <circle class="outlined" r="21" fill={look.color}/>
        <path class="shine" d="M-13 -3A13 13 0 0 1 -3 -13"/>
      }
    }
  </svg>
}

// The tab that's pulled. It hangs to the right from the origin.
view Pull(look: Look) {
  match look {
    :ring_pull => <path
      class="hardware"
      d="M0 -5H32A22 22 0 1 1 32 5H0ZM39 0a14.5 14.5 0 1 0 0 -.1Z"
    />
    :drop_pull => <path
      class="hardware"
      d="M0 -4C25 -4 40 -16 58 -16a16 16 0 0 1 0 32C40 16 25 4 0 4Z"
    />
    :cord_pull => {
      <path class="cord" d="M4 0Q30 -20 58 0Q30 20 4 0"/>
      <rect class="hardware" x="52" y="-9" width="26" height="18" rx="6"/>
    }
    :two_way => <path class="hardware" d="M-4 0 18 -17V-7H54V-17L76 0 54 17V7H18V17Z"/>
    else => <path class="hardware" d="M0 -8 68 -14q8 0 8 8V6q0 8 -8 8L0 8ZM52 -6V6H68V-6Z"/>
  }
}
