// The styles that the pages share.
import extra/tui { Style }

pub const muted = Style { dim: true }
pub const selected = Style { color: :yellow, reverse: true }
pub const notice = Style { color: :yellow, bold: true }
pub const good = Style { color: :green }
pub const alarm = Style { color: :red, bold: true }
pub const walkway = Style { color: :blue }
pub const extension = Style { color: :magenta }
pub const bulb = Style { color: :yellow }
pub const selected_cord = Style { color: :yellow, bold: true }

// Something that's being placed, and isn't in the plan yet.
pub const pending = Style { color: :cyan }

// The "!" on the plan, where a string is too low over a walkway or an extension lies on one.
pub const hazard = Style { ..alarm, reverse: true }
