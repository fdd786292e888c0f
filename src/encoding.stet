// The contents of a row file, which are its encoded rows, one after another.
import bytes
import xxh
import ./problem { Problem }
import ./value { Row }

pub spec fn encoded(rows: [Row]) -> [u8] { rows.flat_map(row => bytes.written(row)) }

// The contents of a file that hasn't been saved yet.
pub type Buffer {
  pub readonly contents: List<u8> = [],
  pub readonly row_count: Size = 0,
  pub readonly fingerprint: u64 = 0,
  pub readonly rows: ProofOnly<List<Row>> = proof_only([]),
}
  // A proof's lists have no size limit, but only a row that code could hold can be encoded.
  claim (every row in @rows { row.size <= Size.max_items() })
    and @contents == encoded(@rows)
    and @row_count == @rows.size

pub fn Buffer.new() -> Buffer { Buffer {} }

// Returns the number of bytes that the row takes.
pub fn Buffer.add(edit self, row: Row) -> Int {
  claim @rows == old @rows + [row]

  start = @contents.size
  bytes.encode_to(row, edit @contents)
  @rows = proof_only(@rows + [row])
  @row_count += 1
  @fingerprint = @fingerprint +% xxh.xxh64(@contents[start..])
  @contents.size - start
}

pub type Reader {
  file_name: Text,
  contents: List<u8>,
  offset: Int = 0,
  pub readonly done: ProofOnly<List<Row>> = proof_only([]),  // The rows that it has returned.
}

pub fn Reader.new(take file_name: Text, take contents: List<u8>) -> Reader {
  claim result.done.is_empty()
  claim every rows: List<Row> {
    if old contents == encoded(rows) { result.is_reading(rows) }
  }

  Reader { file_name, contents }
}

// Whether these are the rows that it has returned, followed by those that it has yet to.
pub spec fn Reader.is_reading(self, rows: [Row]) -> Bool {
  opaque

  @done.is_prefix_of(rows) and ends_with_rows(@contents, @offset, rows[@done.size..])
}

pub fn Reader.next(edit self) -> Row? {
  claim if succeeds {
    @done == if result is some(row) { old @done + [row] } else { old @done }
  }

  // Rows read back as they were written, and none is left out.
  claim every rows: List<Row> {
    if (old self).is_reading(rows) {
      succeeds and @is_reading(rows) and (result is not none or @done == rows)
    }
  }

  if @offset >= @contents.size { return none }
  row = decode_row(@contents, edit @offset)
    else fail Problem.damaged("row file {@file_name} can't be decoded")
  @done = proof_only(@done + [row])
  row
}

fn decode_row(contents: [u8], edit offset: Int) -> Row? {
  claim every rows: List<Row> {
    if rows.size > 0 and ends_with_rows(contents, old offset, rows) {
      result == rows[0] and ends_with_rows(contents, offset, rows[1..])
    }
  } by {
    first_row_comes_first(contents, old offset, rows)
  }

  bytes.try_decode_at<Row>(contents, edit offset)
}

spec fn ends_with_rows(contents: [u8], offset: Int, rows: [Row]) -> Bool {
  claim if result {
    offset <= contents.size and (offset == contents.size) == (rows.size == 0)
  }

  0 <= offset <= contents.size and contents[offset..] == encoded(rows)
}

proof fn first_row_comes_first(contents: [u8], offset: Int, rows: [Row]) {
  claim if rows.size > 0 and ends_with_rows(contents, offset, rows) {
    end = offset + bytes.written(rows[0]).size
    ends_with_rows(contents, end, rows[1..]) and bytes.spells(contents[offset..end], rows[0])
  }

  if rows.size > 0 {
    prove encoded(rows) == bytes.written(rows[0]) + encoded(rows[1..])
    row_is_shallow(rows[0])
  }
}

proof fn row_is_shallow(row: Row) {
  claim bytes.fits(row)

  prove every value in row { bytes.fits(value) }
}
