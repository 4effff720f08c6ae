import test_tabs { css }

import ./helpers { open_after }
import ./sample_games { usual_loss }

with test_tabs

test "each gold tag lies over the word that it picks out" {
  tab = open_after(usual_loss)
  tags = tab.bounding_boxes(css(".tag text"))
  words = tab.bounding_boxes(css(".grievance", text: "ancient"))
  expect tags.size == 3 and words.size == 3
  for word in words {
    expect tags.any(tag => tag.x.is_near(word.x, 3.0) and tag.y.is_near(word.y, 3.0))
  }
}
