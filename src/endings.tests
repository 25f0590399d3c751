// The letter and both pages of the chart at the end of three games of packet 91, against the copies
// in endings/. A failure shows the lines that differ. If the change was meant, edit the copy.
// There, ~ is under each dim cell, and ^ under the cursor.
import ./pages { pictured }
import ./players { Player, right, up, with_the_four }

const refused_pages: Str = embed "endings/refused.txt"
const prized_pages: Str = embed "endings/prized.txt"
const lost_pages: Str = embed "endings/lost.txt"

// Goes from the letter through the chart, and checks that this leads back to the same letter.
fn Player.ending_pages(edit self) -> Text {
  steps: List<(Str, Str)> = [
    ("", "The letter"),
    ("\r", "After Enter"),
    (right, "After Right"),
    (up, "After Up"),
    ("\r", "After another Enter"),
  ]

  letter = pictured(@frame_after(""))
  var pages = ""
  for (key, title) in steps { pages.add("== {title}\n{pictured(@frame_after(key))}") }
  expect pictured(@frame_after("\r")) == letter
  pages
}

test "the pages that end a game keep their looks" {
  (keeping, expected) = each((3, refused_pages), (16, prized_pages))
  var player = Player(91)
  _ = player.finish(keeping)
  expect player.ending_pages() == expected
}

test "the pages that end a lost game keep their looks, whether or not the chart was opened" {
  var player = with_the_four()
  expect player.press("\r\r" + each("ey", "ffey", "f\r\rey").repeat(16) + "\r").contains("LOST")
  expect player.ending_pages() == lost_pages
}
