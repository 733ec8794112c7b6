// Each street is walked at its own time of day.
import ../rules/streets { Place }

// `haze` pales whatever is far off, and `shade` then falls on everything but the tub.
pub table Light | zenith: Str | horizon: Str | sun: Str  | sea: Str  | haze: Str   | shade: Str {
  morning       | "#8fd0f0"   | "#fdf1d6"    | "#fff3b8" | "#4db3cf" | "#e8f3f655" | "#00000000"
  noon          | "#5db8ee"   | "#d9f2fb"    | "#fffbe0" | "#2fa3cf" | "#d9f2fb55" | "#00000000"
  overcast      | "#93abc2"   | "#e3e9ea"    | "#f2f5f4" | "#5c9aa8" | "#dbe3e877" | "#33455c14"
  golden        | "#7fb6de"   | "#ffdf9e"    | "#fff0b0" | "#48a2b8" | "#ffe2b055" | "#ff9d2e14"
  sunset        | "#7d6bb8"   | "#ffad85"    | "#ffe3a3" | "#6b7fbd" | "#f0a5a066" | "#5b2a6e2b"
  night         | "#111a45"   | "#41508f"    | "#fff8dc" | "#3558a0" | "#2c3a7e99" | "#10185a38"
}

pub table of(place: Place) -> Light {
  :lather    => :morning
  :loofah    => :noon
  :plug      => :overcast
  :steam     => :golden
  :tepid     => :sunset
  :last_drop => :night
}

pub fn Light.has_lamps_lit(self) -> Bool { self is :sunset | :night }
