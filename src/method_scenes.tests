// A visitor tries the examples of the count.
import test_tabs { css, open_tab }
import server/scenarios
import ./main { play }

with scenarios

test "a visitor sees a split vote put right, and changes who wins a loop" with test_tabs {
  play(() => {
    tab = open_tab("/")
    tab.click("How it works")
    expect tab.is_visible("A show of hands would give Pizza 3, Pasta 3, Oysters 4.")
    expect tab.texts(css(".final-order strong")) == ["Pizza", "Pasta", "Oysters"]
    expect tab.texts(css(".tug b")) == ["7", "3", "6", "4"]

    tab.click("A loop")
    expect tab.texts(css(".chain li")) == ["Pasta beat Oysters (6–3)", "Oysters beat Pizza (7–2)"]
    tab.type("Oysters, then Pizza", "5")
    expect tab.texts(css(".final-order strong")) == ["Oysters", "Pizza", "Pasta"]
  })
}
