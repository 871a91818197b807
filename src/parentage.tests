import server/scenarios
import ./helpers { mistakes, sheets }
import ./office { add_files, refusal_of, set_up, with_tool }
import ./register { parse }

const one = "A,a,sales,,,2010-01-01\n"

test "parents come first, wherever they're listed" {
  register = parse(sheets("C,a/b/c,sales,B,,\nD,d,sales,,,\nB,b,sales,A,,\n" + one))
  expect register.contracts.map(contract => contract.id) == ["A", "B", "C", "D"]
  expect register.contracts.map(contract => contract.order) == [3, 2, 0, 1]
  expect register.family.parents == [none, 0, 1, none]
}

test "a folder can't take another contract's with it" {
  expect mistakes(sheets(one + "B,A,sales,A,,")) == `"A" and "B" have the same folder`
  expect mistakes(sheets(one + "B,a/x/b,sales,,,"))
    == `"B" has its folder inside that of "A", but isn't under it`
  expect mistakes(sheets("A,b/a,sales,,,\nB,b,sales,A,,")).contains("isn't under it")
}

test "a folder inside another is found at any depth, and in either case" {
  inner = each("Acme/b", "acme/annexes/2015/signed/b")
  expect mistakes(sheets("A,acme,sales,,,\nB,{inner},sales,,,"))
    == `"B" has its folder inside that of "A", but isn't under it`
}

test "a folder isn't proposed if it has an unrelated contract's inside it" with scenarios {
  with_tool(() => {
    set_up("A,a,sales,,,2010-01-31\nB,a/b,sales,,,2090-01-31")
    add_files(["a/1", "a/b/1"])
    expect refusal_of("propose").contains("isn't under it")
  })
}
