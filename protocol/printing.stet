// Another package can't print one of our types by its parts if it holds a string or a collection.
// So each public type that holds the caller's keys or values has a line for Shown, which prints
// what its parts would.

// Prints a value as it appears inside a case or a record, where a string is quoted.
pub fn as_part<T: Shown + Copy>(value: T) -> Text { "{[value]}".trim_prefix("[").trim_suffix("]") }
