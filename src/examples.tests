// The ride files in examples/, and their reports.
pub const two_cottages: Str = embed "../examples/two-cottages.json"
pub const cottages: Str = embed "../examples/cottages.json"
pub const crowded: Str = embed "../examples/crowded.json"
pub const fenced: Str = embed "../examples/fenced.json"

pub const cottages_report: Str = embed "../examples/cottages.txt"
pub const crowded_700ms_report: Str = embed "../examples/crowded-700ms.txt"
pub const fenced_report: Str = embed "../examples/fenced.txt"
