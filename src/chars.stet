// The kinds of character that several readers of numbers need.
import unicode

pub const digits = ascii_set_where(c => c is '0'..='9')

// What may follow the digits of a number's part, in either case.
pub const suffix_bytes = ascii_set_where(c => c is 'A'..='Z' | '_' | 'a'..='z')

pub fn is_alphanumeric(c: Char) -> Bool { unicode.is_letter(c) or c.is_digit() }
