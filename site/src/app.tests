import test_tabs { css, open_tab }

test "the stage shows the action and the words of the moment" with test_tabs {
  tab = open_tab("/")
  tab.type("Position", "4000")
  expect tab.texts(css(".stage-title span")) == ["Sign in"]
  expect tab.texts(css(".caption")) == ["Sign in to the portal"]
}
