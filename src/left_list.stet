// Keeps the entry of each blob that was left, until its row goes out. A grainy photograph can have
// thousands in the band, so each row has a list of its own.

import ./blobs { Blob }
import ./judge { LeftBlob, Reason, describe_left }

pub data Leftover { blob: Blob, reason: Reason }

pub type LeftList {
  // The y of the next row to go out.
  pub readonly first_y: Size = 0,
  rows: Deque<List<LeftBlob>> = Deque(),
}

pub fn LeftList.new() -> LeftList { LeftList {} }

pub fn LeftList.add_row(edit self) { @rows.push_back([]) }

// Lists a blob with its first row. A blob can be as tall as the photograph, and no row can wait for
// that, so if its first row has gone out, it's listed with the next one to go.
pub fn LeftList.add(edit self, leftover: Leftover) {
  y = max(leftover.blob.outline.rows.start, @first_y)
  @rows[y - @first_y].push(describe_left(leftover.blob, leftover.reason))
}

// Gives up the oldest row's entries.
pub fn LeftList.release(edit self) -> List<LeftBlob> {
  @first_y += 1
  @rows.pop_front() else panic("a row is only released after it has come in")
}
