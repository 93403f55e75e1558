// A saved notebook names prints and questions by their positions, so it only makes sense on the
// shelves that it was written on. Each edition of the shelves has its own storage key, and a record
// of what was on them in editions/KEY.txt.
pub const storage_key = "notebooks-2"
pub const earlier_key = "notebooks"

// The earlier edition had the same prints, and asked something else only in these places. Each is a
// shelf's number and a question's position.
pub const replaced_questions: List<(Int, Size)> = [
  (4, 5), (20, 1), (23, 1), (30, 1), (38, 1), (48, 1), (49, 1),
]
