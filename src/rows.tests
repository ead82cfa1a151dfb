const columns: List<Column> = [Column { name: "area" }, Column { name: "town", kind: :categories }]

test "a row may have a value of its column's kind, or none" {
  expect check_row(columns, [:number(70.0), :category("Ely")]) succeeds
  expect check_row(columns, [:missing, :missing]) succeeds
}

test "a row has a cell for each column" {
  expect check_row(columns, [:missing]) fails :wrong_size(2, 1)
  expect check_row(columns, [:missing, :missing, :missing]) fails :wrong_size(2, 3)
}

test "numbers and categories can't be swapped" {
  expect check_row(columns, [:category("70"), :missing]) fails :wrong_kind("area")
  expect check_row(columns, [:missing, :number(1.0)]) fails :wrong_kind("town")
}

test "a number has to be finite" {
  number = each(F64.nan(), F64.infinity(), -F64.infinity())
  expect check_row(columns, [:number(number), :missing]) fails :not_finite("area")
}
