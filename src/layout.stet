// The invented layout of a memory module: 32 GiB, in words of 8 bytes.

const bank_count = 32
const rows_per_bank = 131_072
const columns_per_row = 1_024

pub type Bank = Int where 0 <= it < bank_count
pub type Row = Int where 0 <= it < rows_per_bank
pub type Column = Int where 0 <= it < columns_per_row

pub data Address { bank: Bank, row: Row, column: Column }

pub Address is Ordered
