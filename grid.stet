// What the claims say about a table of shares, which has a row for each inspector and a column for
// each site. None of this is compiled.
import big { Integer }

pub spec fn is_table(shares: [List<Integer>], rows: Int, columns: Int) -> Bool {
  shares.size == rows and every who in 0..rows {
    shares[who].size == columns and every at in 0..columns { shares[who][at].value() >= 0 }
  }
}

pub spec fn entry(row: [Integer], at: Int) -> Int {
  if 0 <= at < row.size { row[at].value() } else { 0 }
}

pub spec fn cell(shares: [List<Integer>], who: Int, at: Int) -> Int {
  if 0 <= who < shares.size { entry(shares[who], at) } else { 0 }
}

pub spec fn row_total(shares: [List<Integer>], who: Int) -> Int {
  if 0 <= who < shares.size { shares[who].sum(share => share.value()) } else { 0 }
}

pub spec fn column_total(shares: [List<Integer>], at: Int) -> Int {
  shares.sum(row => entry(row, at))
}

pub proof fn column_adds_up(shares: [List<Integer>], at: Int) {
  claim shares.map(row => entry(row, at)).sum() == column_total(shares, at)
}

pub spec fn is_allowed(allowed: [List<Bool>], who: Int, at: Int) -> Bool {
  0 <= who < allowed.size and 0 <= at < allowed[who].size and allowed[who][at]
}

pub spec fn keeps_to(shares: [List<Integer>], allowed: [List<Bool>], columns: Int) -> Bool {
  is_table(shares, allowed.size, columns) and every who in 0..allowed.size {
    every at in 0..columns { is_allowed(allowed, who, at) or cell(shares, who, at) == 0 }
  }
}
