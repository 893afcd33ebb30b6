// What a model's size comes to, given that its rows are all alike.

part of memory

pub proof fn size_of_a_model(river: Model) {
  require river.has_right_shape()

  spec width = river.width()
  spec height = river.height()
  claim size_in_bytes(river)
    == height * (24 + width) + height * (24 + 8 * (width + 1)) + (height + 1) * (24 + 8 * width)

  // Each of the three grids gives one term.
  size_of_equal_rows(river.terrain, 1, width)
  size_of_equal_rows(river.eastward, 8, width + 1)
  size_of_equal_rows(river.northward, 8, width)
}

proof fn size_of_equal_rows<T>(rows: [List<T>], item_size: Int, length: Int) {
  require every row in rows { row.size == length }
  decreases rows.size
  claim size_of_rows(rows, item_size) == rows.size * (24 + item_size * length)

  if rows.size > 0 { size_of_equal_rows(rows[..rows.size - 1], item_size, length) }
}
