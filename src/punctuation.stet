// The marks that several rules for reading a script have in common.

// What shows italics or bold.
pub const emphasis = ascii_set("_*")

// What may be around a label or a direction.
pub const padding = ascii_set(" \t_*")

// What may be around a heading or a caption, which can also be set as `## Act 1` or `= Act 1 =`.
pub const decoration = ascii_set(" \t_*#=")

// A hyphen counts, since it's how a dash is often typed.
fn is_dash_or(mark: Char, others: Str) -> Bool {
  mark is '-' | '–' | '—' or others.chars.any(other => other == mark)
}

pub fn has_dash_or(text: Str, marks: Str) -> Bool {
  text.chars.any(mark => is_dash_or(mark, marks))
}

// Spaces may come first.
pub fn begins_with_dash_or(text: Str, marks: Str) -> Bool {
  text.trim_start().bytes.decode_char(0) is some((first, _)) and is_dash_or(first, marks)
}

// Whether a mark sets this off from the heading before it, as in ". A heath." or " (1692)".
pub fn is_set_off(title: Str) -> Bool { begins_with_dash_or(title, ".:([") }
