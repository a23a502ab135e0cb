// Where the browser keeps things. Earlier saves are under these keys, so they can't be changed.

pub const collection_key = "museum"

// A slot chooses this key itself, for its first copy of a save that it couldn't read.
pub const first_copy_key = "{collection_key}.unread"
