import test_tabs { open_tab, wait }
import ../copier { Copier }
import ../player { notices }

with test_tabs

type RefusingCopier {}

RefusingCopier is Copier {
  fn write(self, _text: Str) -> Copier.write { :refused }
}

test "a link that the browser won't copy is shown in a notice, which stays"
    with Copier = RefusingCopier {} {
  tab = open_tab("/?wall=hour-2")
  for button in ["More walls", "Copy a link to this wall"] { tab.click(button) }
  wait(12s)
  notice = notices(tab).join(" ")
  expect notice.starts_with("This browser wouldn’t copy the link, which is http")
  expect notice.ends_with("/?wall=hour-2")
}
