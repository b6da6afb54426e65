const look: Line = :given(:read(0))
const store: Line = :given(:write(0, :constant(1)))
const signal: Line = :added(:signal(0))

expect edited_lines([look, store], :add(1, :signal(0))) == [signal, look, store]
expect edited_lines([look, store], :add(3, :signal(0))) == [look, store, signal]

expect edited_lines([look, store], :wrap(2, 2, 0))
  == [look, :added(:lock(0)), store, :added(:unlock(0))]

expect edited_lines([look, signal, store], :remove(2)) == [look, store]
expect edited_lines([look, signal, store], :remove(3)) fails :not_added

test "a line number has to be on the board" {
  lines = [look, store]
  outside = each(Int.min_value(), -1, 0, 4, Int.max_value())
  expect edited_lines(lines, :add(outside, :signal(0))) fails :no_such_line
  expect edited_lines(lines, :remove(outside)) fails :no_such_line
  expect edited_lines(lines, :wrap(1, outside, 0)) fails :no_such_line
  expect edited_lines(lines, :wrap(outside, 2, 0)) fails :no_such_line
  expect edited_lines(lines, :wrap(2, 1, 0)) fails :no_such_line
}

test "a thread's last free line takes an add, but not a wrap" {
  lines = List.filled(max_lines - 1, look)
  expect edited_lines(lines, :wrap(1, 1, 0)) fails :thread_full
  full = edited_lines(lines, :add(1, :signal(0)))
  expect edited_lines(full, :add(1, :signal(0))) fails :thread_full
}
