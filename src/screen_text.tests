// Helps other tests to read a screen.

// The words of a screen with one space between them, however they were spaced or wrapped.
pub fn squeezed(screen: Str) -> Text { screen.words().list().join(" ") }
