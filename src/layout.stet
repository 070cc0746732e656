// The invented layout of a memory module: 32 GiB, in words of 8 bytes.

const bank_count = 32
const rows_per_bank = 131_072
const columns_per_row = 1_024
const columns_per_page = 512
pub const pages_per_row = columns_per_row / columns_per_page

pub type Bank = Int where 0 <= it < bank_count
pub type Row = Int where 0 <= it < rows_per_bank
pub type Column = Int where 0 <= it < columns_per_row

pub data Address { bank: Bank, row: Row, column: Column }

pub Address is Ordered

// Pages have 4 KiB, and are numbered from the start of their module.
pub type Page = Int where 0 <= it < bank_count * rows_per_bank * pages_per_row

// Row 0 of every bank comes first, then row 1 of every bank, and so on.
pub fn Address.page(self) -> Page {
  // This is README.md's formula, which technicians rely on.
  claim result == (@row * 32 + @bank) * 2 + @column / 512

  (@row * bank_count + @bank) * pages_per_row + @column / columns_per_page
}

pub fn pages_of_row(bank: Bank, row: Row) -> List<Page> {
  // These pages hold all of the row, and nothing else.
  claim every address: Address {
    result.has(address.page()) == (address.bank == bank and address.row == row)
  }

  [Address { bank, row, column: 0 }.page(), Address { bank, row, column: columns_per_page }.page()]
}

expect Address { bank: 0, row: 0, column: 511 }.page() == 0
expect Address { bank: 31, row: 131_071, column: 1_023 }.page() == (32 << 30) / 4096 - 1
expect pages_of_row(1, 2) == [130, 131]
