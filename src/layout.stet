// How the terminal's rows are divided between the gauges and the console.
import extra/tui { Dimension }

// The gauges have the first `gauge_rows` rows, and the console has the `console_rows` below them.
pub data Layout { columns: Dimension, gauge_rows: Size, console_rows: Dimension }

// Gives the gauges the rows that they want, as long as that leaves one for the console.
pub fn divide(columns: Dimension, rows: Dimension, wanted_rows: Size) -> Layout {
  claim result.columns == columns and result.gauge_rows + result.console_rows == rows
  claim result.gauge_rows == if wanted_rows < rows { wanted_rows } else { rows - 1 }

  gauge_rows = min(wanted_rows, rows - 1)
  Layout { columns, gauge_rows, console_rows: rows - gauge_rows }
}

expect divide(80, 24, 6) == Layout { columns: 80, gauge_rows: 6, console_rows: 18 }
expect divide(80, 1, 6) == Layout { columns: 80, gauge_rows: 0, console_rows: 1 }
