// How the space that the operator gave is divided into files. Rows are dropped a file at a time.
import ./frames
import ./packing { Heading }

// The number of files doesn't grow with the limit, and so neither does the cost of listing them.
const file_count = 64

// Each file starts with a heading, which would be too large a part of a smaller one.
const smallest_file = 8 * 1024

// The most bytes that the whole history, one file and one row can take.
pub data Space { total: Int, file: Int, row: Size }

pub fn Space.new(heading: Heading) -> Space {
  claim if heading.max_kb >= 0 { result.total <= heading.max_kb * 1024 }

  // In any config that's accepted, a file and a row are each a small part of the whole.
  claim if heading.max_kb >= 64 and 10 * result.row <= result.total - result.file {
    result.file * 8 <= result.total and result.row <= result.file
  }

  total = heading.max_kb.checked_mul(1024) else Int.max_value()  // No disk is that large.
  row = heading.largest_row() + frames.overhead
  Space { total, file: max(max(total / file_count, smallest_file), row), row }
}

// Whether ten rows are left even when a file has just been dropped.
pub fn Space.holds_ten_rows(self) -> Bool { 10 * @row <= @total - @file }
