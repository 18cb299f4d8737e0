// The classes of bytes that the search goes by.

pub const digits = ascii_set("0123456789")
pub const non_letters = ascii_set_where(c => c is not 'a'..='z' | 'A'..='Z')
