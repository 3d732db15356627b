import test_tabs { css }
import ../helpers { open_with }
import ../rules/samples { patch_or_rebuild }

with test_tabs

// The dams are entered in no order of risk, and the ninth is the riskiest.
test "the eight riskiest dams are listed, with a link if there are more" {
  (count, order, links) = each((9, [9, 4, 6, 2, 8, 1, 5, 7], 1), (8, [4, 6, 2, 8, 1, 5, 7, 3], 0))
  var dams = patch_or_rebuild(count)
  for at, edit dam in dams {
    dam.modes[0].score = [400, 600, 100, 800, 300, 700, 200, 500, 900][at]
  }

  tab = open_with(dams)
  expect tab.texts(css("aside li a")) == order.map(number => "Dam {number}")
  expect tab.count(css("aside a[href='/dams']", text: "See every dam")) == links
}
