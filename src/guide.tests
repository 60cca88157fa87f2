import test_tabs { open_tab }
import server/scenarios
import ./main { play }

test "a new server tells visitors that nothing is published yet" with scenarios, test_tabs {
  play(() => {
    expect open_tab("/").is_visible("No tax year has been published yet")
  })
}
