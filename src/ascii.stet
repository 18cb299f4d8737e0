// The classes of bytes that the search goes by.

pub const digits = ascii_set("0123456789")
pub const small_letters = ascii_set_where(c => c is 'a'..='z')
pub const non_letters = ascii_set_where(c => c is not 'a'..='z' | 'A'..='Z')

pub fn is_digit_at(text: [u8], at: Int) -> Bool { text.get(at) is some(byte) and byte.is_digit() }
