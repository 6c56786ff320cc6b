// How work on a grid's cells is shared among the cores.

// Fewer cells than this aren't worth handing to another core.
pub const cells_per_job = 32_768
