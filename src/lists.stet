// The lists whose items are followed by key, and not by position.
import ./masking { Pattern }

// The most names that a declared list's path can have.
pub const max_depth = 10

// `key` names the member that identifies an item. Without it, each item is its own key.
pub data Declaration { field: Pattern, key: Text? }
