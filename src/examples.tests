// The ride files in examples/.
pub const cottages: Str = embed "../examples/cottages.json"
pub const crowded: Str = embed "../examples/crowded.json"
pub const fenced: Str = embed "../examples/fenced.json"
