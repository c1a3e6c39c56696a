// The path or the pattern that a test spells as a pointer.
pub fn parsed(pointer: Str) -> FieldPath { parse(pointer) else panic("it's a pointer") }
