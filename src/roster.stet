// Classes, and who is in them.

pub type Name = Text where not it.is_blank() and it.size <= 200, "must have 1 to 200 bytes"

// `teachers` are the ids of the accounts that may mark the class's register.
pub data Class { name: Name, teachers: List<Text> }
