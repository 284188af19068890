test "a publisher's version is read as far as it's numbers" {
  expect Version.leading("16.0.4266.1001").parts == [16, 0, 4266, 1001]
  expect Version.leading("23.001.20064").parts == [23, 1, 20064]
  expect Version.leading(" V4.2b1.7 (build 7)").parts == [4, 2]
  expect Version.leading("Version 3.").parts == [3]
  expect Version.leading(each("", "CS6", "-1", "99999999999999999999")).is_any()
}

test "the purchaser's version has to be exact" {
  expect Version.read("2.5") == Version { parts: [2, 5] }
  expect Version.read("any") == Version {}
  expect Version.read(each("", "2.", "v2", "2.x", "-2", " 2")) is none
}

fn compare(version: Str, bound: Str) -> Int {
  Version.leading(version).compared_to(Version.leading(bound))
}

test "versions compare as numbers, to the bound's precision" {
  expect compare("9", "10") == -1 and compare("2.10", "2.9") == 1
  expect compare("16.3", "16") == 0 and compare("7", "") == 0
  expect compare("2", "2.0") == 0 and compare("2", "2.5") == -1
}

test "a version includes those that begin with it" {
  expect Version.leading(each("", "2", "2.5")).includes(Version.leading("2.5"))
  expect not Version.leading(each("2.5.1", "2.4", "25")).includes(Version.leading("2.5"))
}
