import ./program { Semaphore }

expect name(each("a", "x_1", "cash_in_till")).size > 0

expect name(each("", "cash_in_tills", "Ann", "aNn", "1a", "_a", "a b", "a-b", "é")) fails Flaw {
  ..,
}

expect number("-300") == -300 and number("300") == 300
expect number(each("301", "-301", "65536", "99999999999999999999", "1.0", "")) fails Flaw { .. }

expect permits("0") == 0 and permits("50") == 50
expect permits(each("-1", "51", "256", "")) fails Flaw { .. }

const variables: List<Text> = ["x", "is", "at", "r"]

expect promise("at the end, x is 30", variables)
  == WrittenPromise { timing: :at_end, terms: ["x"], relation: :equals, bound: 30 }

expect promise("always, r + at+x + is is at most -300", variables) == WrittenPromise {
  timing: :always,
  terms: ["r", "at", "x", "is"],
  relation: :at_most,
  bound: -300,
}

expect promise("always, at + at is at least 1", variables)
  == WrittenPromise { timing: :always, terms: ["at", "at"], relation: :at_least, bound: 1 }

test "a promise needs its timing, one to four variables and a bound" {
  text = each(
    "x is 1",
    "always",
    "always x is 1",
    "at last, x is 1",
    "always, is 1",
    "always, + x is 1",
    "always, x x is 1",
    "always, x + x + x + x + x is 1",
    "always, y is 1",
    "always, x is",
    "always, x is below 1",
    "always, x is at most 301",
  )
  expect promise(text, variables) fails Flaw { .. }
}

const declared: Program = Program {
  threads: [],
  variables: [Variable { name: "x" }, Variable { name: "r" }],
  locks: ["m", "lock"],
  semaphores: [Semaphore { name: "s" }, Semaphore { name: "until" }],
  promises: [],
}

expect promise("always, r + x is 1", variables).resolved(declared.variables)
  == Promise { timing: :always, terms: [1, 0], relation: :equals, bound: 1 }

test "each form of line is read as what it does" {
  cases: List<(Text, Line)> = [
    ("r = read r", :given(:read(1))),
    ("write x = -7", :given(:write(0, :constant(-7)))),
    ("write r = r", :given(:write(1, :register_plus(0)))),
    ("write x = r + 300", :given(:write(0, :register_plus(300)))),
    ("write  x =\tr - 300", :given(:write(0, :register_plus(-300)))),
    ("if r > 0: write r = 7", :given(:write_if_positive(1, :constant(7)))),
    ("if r > 0: write x = r - 1", :given(:write_if_positive(0, :register_plus(-1)))),
    ("wait until r is -7", :given(:wait_until(1, -7))),
    ("lock lock", :given(:sync(:lock(1)))),
    ("unlock m", :given(:sync(:unlock(0)))),
    ("wait until", :given(:sync(:wait(1)))),
    ("signal s", :given(:sync(:signal(0)))),
    ("+ lock m", :added(:lock(0))),
    ("+unlock lock", :added(:unlock(1))),
    ("+ wait s", :added(:wait(0))),
    ("+ signal until", :added(:signal(1))),
  ]

  for (text, expected) in cases { expect line(text, declared) == expected }
}

test "any other line is refused" {
  text = each(
    "+",
    "+ + lock m",
    "+ r = read x",
    "+ write x = 0",
    "+ wait until x is 0",
    "r = read m",
    "lock s",
    "signal m",
    "lock m m",
    "write x =",
    "write x = x",
    "write x = 301",
    "write x = r - 301",
    "write x = r * 2",
    "if r > 1: write x = 0",
    "if r > 0: lock m",
    "wait until x is 301",
  )
  expect line(text, declared) fails Flaw { .. }
}
