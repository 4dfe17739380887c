import test_tabs
import ./helpers { open_page, text_of }

with test_tabs

test "a saved room with two baskets doesn't bring two Marmalades" {
  tab = open_page()
  near = `[0,{"kind":"basket","place":{"x":200,"depth":200}}]`
  far = `[1,{"kind":"basket","place":{"x":700,"depth":200}}]`
  tab.store(:local, "home", `{"room":{"pieces":[` + near + "]}}")
  tab.reload()
  expect text_of(tab, ".rating .bed") == "Bare floor | Marmalade's basket"
  tab.store(:local, "home", `{"room":{"pieces":[` + near + "," + far + "]}}")
  tab.reload()
  expect text_of(tab, ".rating .bed")
    == "Bare floor | Windowsill | Radiator | Cushion | Marmalade's basket"
}
