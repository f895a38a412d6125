// The mark, which tells the files that `flatten` saved from everyone else's.

// It's a comment, so a marked file reads like any other episode.
pub const line = "// Made by comicflat flatten, which may replace this file."
