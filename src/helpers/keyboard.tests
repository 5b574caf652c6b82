// What a terminal sends for each key. Tests write Tab and Enter as \t and \r.
import ./samples { tin_gauge, tin_profile }

pub const interrupt = "\x03"     // Ctrl-C
pub const redraw = "\x0c"        // Ctrl-L
pub const open_form = "\x0f"     // Ctrl-O
pub const quit = "\x11"          // Ctrl-Q
pub const next_target = "\x14"   // Ctrl-T
pub const clear_line = "\x15"    // Ctrl-U
pub const drop_waiting = "\x18"  // Ctrl-X
pub const take_back = "\x1a"     // Ctrl-Z

pub const escape = "\x1b"
pub const backspace = "\x7f"
pub const shift_tab = "\x1b[Z"
pub const up_arrow = "\x1b[A"
pub const down_arrow = "\x1b[B"
pub const left_arrow = "\x1b[D"
pub const page_up = "\x1b[5~"
pub const page_down = "\x1b[6~"

// A click where the draft is, on a screen of 80 by 24.
pub const click_on_draft = "\x1b[<0;9;19M"

pub fn pasted(text: Str) -> Text { "\x1b[200~{text}\x1b[201~" }

// The keys that open the form, type over both fields and press Enter.
pub fn measure(gauge: Str, profile: Str) -> Text {
  "{open_form}{clear_line}{gauge}\t{clear_line}{profile}\r"
}

pub const measure_tin = measure(tin_gauge, tin_profile)
