import ./machine
import ./search

expect find("mailbox") == find("2")
expect find(each("0", "99", "-1", "", "count")) is none

test "every puzzle starts out healthy, and can be broken" {
  program = all[each(0..all.size)].program
  expect machine.failure(program, machine.start(program)) is none
  expect search.search(program, search.max_budget) is :broken(_, :broken_promise | :deadlock)
}
