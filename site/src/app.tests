import test_tabs { css, open_tab }

with test_tabs

test "the page opens on the afternoon as it happened" {
  expect open_tab("/").texts(css(".story")) == [
    "It was Edie’s birthday picnic, down by the river. I was sick with envy of her new bicycle, "
      + "so I snatched the cake and flung it in the river. When her mother asked who did it, "
      + "I pointed at Colin. Then I howled like a baby while everyone stared.",
  ]
}
