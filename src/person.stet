// The people in a crew, and the names that they give to things.

pub type Name = Text where 1 <= it.char_count() <= 80

// A member. Their name can't be changed, so it's safe to keep a copy.
pub data Person { id: Text, name: Text }
