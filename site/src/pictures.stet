// Drawings of a choice, and of a whole zipper. pictures.css gives each kind of teeth its shape, as
// a dashed line.
import ../../share/choices { Choice, Look, Part }

// A small picture that goes beside a choice's name.
pub view Swatch(look: Look) {
  <svg class="swatch {look.name}" viewBox="-24 -24 48 48" aria-hidden="true">
    match look.part {
      :teeth => {
        <rect class="backing" x="-22" y="-22" width="44" height="44" rx="8"/>
        <path class="teeth" d="M-19 -4H19"/>
        <path class="teeth lower" d="M-19 4H19"/>
        <path class="seam" d="M-19 0H19"/>
      }
      :tape => {
        <rect class="outlined" x="-21" y="-21" width="42" height="42" rx="7" fill={look.color}/>
        <path class="stitches" d="M-15 -11H16M-15 11H16"/>
      }
      :slider => {
        <rect class="backing" x="-22" y="-22" width="44" height="44" rx="8"/>
        <g transform="rotate(50) scale(.46) translate(-36 0)"><Pull look={look}/></g>
      }
      :finish => {
        <circle class="outlined" r="21" fill={look.color}/>
        <path class="shine" d="M-13 -3A13 13 0 0 1 -3 -13"/>
      }
    }
  </svg>
}

fn look_of(chosen: [Choice], part: Part) -> Look? {
  chosen.first_where(choice => choice.part == part)?.details.look
}

// A zipper that's open at its left end. A part that hasn't been chosen is drawn plain. Only metal
// teeth take the finish, and the others are the color of the tape.
pub view Zipper(chosen: List<Choice>) {
  live teeth = look_of(chosen, :teeth) else Look.metal
  live tape = look_of(chosen, :tape) else Look.gray
  live slider = look_of(chosen, :slider) else Look.bar_pull
  live finish = look_of(chosen, :finish) else Look.silver
  live names = chosen.map(choice => choice.details.name).join(", ")

  <svg
    class="zipper {@teeth.name}"
    viewBox="0 0 440 190"
    role="img"
    aria-label={if chosen.is_empty() { "A plain zipper" } else { "A zipper with {@names}" }}
    style.--tape={@tape.color}
    style.--metal={if @finish is :matching { @tape.color } else { @finish.color }}
  >
    <Side is_lower={false}/>
    <g transform="matrix(1 0 0 -1 0 190)"><Side is_lower/></g>
    <path class="seam" d="M170 95H440"/>
    <g transform="translate(170 95)"><Slider look={@slider}/></g>
    if @slider is :two_way {
      <g transform="translate(400 95) scale(-1 1)"><Slider look={@slider}/></g>
    }
  </svg>
}

// One tape and its teeth.
view Side(is_lower: Bool) {
  <path class="tape" d="M-20 22Q70 74 170 74H440"/>
  <path class="stitches" d="M-20 11Q72 64 170 64H440"/>
  <path class="teeth" class.lower={is_lower} d="M-20 48Q66 91 170 91H440"/>
}

view Slider(look: Look) {
  <g class="slider">
    <path
      class="hardware"
      d="M-28 -19Q-26 -28 -12 -26L26 -17V17L-12 26Q-26 28 -28 19Q-35 0 -28 -19Z"
    />
    <g transform="rotate(14) scale(1.2)">
      <Pull look={if look is :two_way { :bar_pull } else { look }}/>
    </g>
    <rect class="hardware" x="-18" y="-5" width="30" height="10" rx="5"/>
  </g>
}

// The tab that's pulled. It hangs to the right from the origin.
view Pull(look: Look) {
  match look {
    :ring_pull => <path
      class="hardware"
      d="M0 -5H32A22 22 0 1 1 32 5H0ZM39 0a14.5 14.5 0 1 0 0 -.1Z"
    />
    :drop_pull => <path
      class="hardware"
      d="M0 -4C25 -4 40 -16 58 -16a16 16 0 0 1 0 32C40 16 25 4 0 4Z"
    />
    :cord_pull => {
      <path class="cord" d="M4 0Q30 -20 58 0Q30 20 4 0"/>
      <rect class="hardware" x="52" y="-9" width="26" height="18" rx="6"/>
    }
    :two_way => <path class="hardware" d="M-4 0 18 -17V-7H54V-17L76 0 54 17V7H18V17Z"/>
    else => <path class="hardware" d="M0 -8 68 -14q8 0 8 8V6q0 8 -8 8L0 8ZM52 -6V6H68V-6Z"/>
  }
}
