import test_tabs { css, open_tab, role }
import ./support/doors
import ./support/helpers { open_phone, text_of }
import ./support/inputs { run_out_of_felt }

with test_tabs

test "a notice outlasts a shim and a chalking, and goes when the ear is moved by a key" {
  tab = open_tab("/")
  run_out_of_felt(tab)
  for key in ["w", "c"] {
    tab.press(key)
    expect tab.texts(role(:alert)) == ["You're out of felt. Peel a strip off to use it again."]
  }

  expect text_of(tab, "output, #chalk-left") == "1|0|3 left"
  tab.press("up")
  expect tab.count(role(:alert)) == 0
}

test "a notice from before the door was signed off doesn't lie over the card" {
  tab = open_phone((390, 664))
  doors.fit(tab)
  run_out_of_felt(tab)
  expect tab.count(css(".notice")) == 1
  tab.tap("Call it done")
  expect tab.count(css(".notice")) == 0
}
