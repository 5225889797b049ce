// The fields that several kinds of row have.

pub type Label = Text where not it.is_blank() and it.size <= 200, "must have 1 to 200 bytes of text"
pub type Note = Text where it.size <= 1_000, "must have at most 1,000 bytes"
pub type Reason = Note where not it.is_blank(), "can't be blank"

// Who did something, and when.
pub data Stamp { author_id: Text, at: Moment }
