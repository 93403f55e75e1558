// A saved notebook names prints and questions by their positions, so it only makes sense on the
// shelves that it was written on. Each edition of the shelves has its own storage key, and a record
// of what was on them in editions/KEY.txt.
pub const storage_key = "notebooks"
