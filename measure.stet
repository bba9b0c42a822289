// Sets several measures side by side in one table.

// `texts[row][column]` is none where there are no records.
pub data Measure { name: Text, texts: List<List<Text?>> }

// On the side that has the names, each line becomes one for each measure, in order. This returns an
// item for each of those, given the positions of its line and its measure.
pub fn per_measure<T: Owned>(
  line_count: Size,
  measure_count: Size,
  item: fn(Size, Size) -> T,
) -> List<T> {
  List.filled_by(line_count * measure_count, at => item(at / measure_count, at % measure_count))
}

// Returns the table's texts, a row at a time, if the names go across the top.
pub fn texts_across(measures: [Measure], row_count: Size, column_count: Size) -> List<List<Text?>> {
  List.filled_by(row_count, row => {
    per_measure(column_count, measures.size, (column, at) => measures[at].texts[row][column])
  })
}

// Returns them if the names go down the side.
pub fn texts_down(measures: [Measure], row_count: Size, column_count: Size) -> List<List<Text?>> {
  per_measure(row_count, measures.size, (row, at) => {
    List.filled_by(column_count, column => measures[at].texts[row][column])
  })
}
