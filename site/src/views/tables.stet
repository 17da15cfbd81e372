import extra/data_table { Query }

// Each table is one long page. Unlike an unpaged table's, its columns then fit their figures, so
// that none is cut short.
pub const all_rows = Query { page_size: 1_000_000 }
