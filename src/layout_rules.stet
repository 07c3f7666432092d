// The terms for where a legend's title and entries go.

part of rules

// Each entry, and the title, has its measured size and is within the padding. They're all apart.
pub spec fn is_laid_out(contents: Contents, legend: Legend, box: Rect) -> Bool {
  contents.entries.size == legend.entries.size
    and (every index, entry in contents.entries {
      entry.extent() == legend.entries[index] and fits_inside(entry, box, legend.padding)
    })
    and (every later in 0..contents.entries.size {
      every earlier in 0..later {
        comes_before(contents.entries[earlier], contents.entries[later], legend)
      }
    })
    and contents.title?.extent() == legend.title
    and if contents.title is some(title) {
      fits_inside(title, box, legend.padding)
        and every entry in contents.entries { title.bottom + legend.row_gap <= entry.top }
    }
}

spec fn comes_before(earlier: Rect, later: Rect, legend: Legend) -> Bool {
  earlier.right + legend.column_gap <= later.left
    or (earlier.left == later.left and earlier.bottom + legend.row_gap <= later.top)
}
