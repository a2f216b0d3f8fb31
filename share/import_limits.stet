// How large a file can be imported. The page says so, and won't read a larger one.
pub const most_rows = 10_000
pub const most_bytes = 5_000_000
pub const too_large = "That file is over 5 MB. Split it, and import each part."
