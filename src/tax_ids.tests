// These use the list and the helpers of codes.tests.
import ./codes { expect_stated }
import ./helpers { choppings }

test "a tax id states nothing and hides nothing, wherever it's chopped" {
  word = each("CIF ", "nif: ", "C.I.F. ", "CIF-", "CIF")
  id = each("F08123456", "F-08123456", "f20260101", "A10123456", "N10431044", "B20260139")
  expect_stated(choppings("{word}{id}"), "")
  expect_stated(choppings("{word}{id} 1043") + choppings("FRA 1043 {word}{id} GRACIES"), "1043")
}

test "a number that's no tax id is still found after CIF" {
  expect_stated(["CIF F2026-0101", "CIF F08123456 F20260101", "PACIF F20260101"], "F2026-0101")
  expect_stated(["NIF 20260139", "CIFO 20260139"], "20260139")
}
