// Two phones' exports of one short chat, which most tests of the real main begin with.
import ./machine { page, with_dropped }
import ./reading { visible_lines }

// London, on Android.
pub const ann = """
  13/03/2021, 18:00 - Ann: Who's coming on Sunday?
  13/03/2021, 18:05 - Dad: We are
  13/03/2021, 18:06 - Ann: Bring chairs
  13/03/2021, 18:30 - Dad: How many?

  """

// New York, on an iPhone.
pub const bob = """
  [3/13/21, 1:05:10 PM] Grandpa: We are
  [3/13/21, 1:06:59 PM] Auntie: Bring chairs
  [3/13/21, 1:30:00 PM] Grandpa: How many?
  [3/13/21, 1:31:00 PM] Auntie: Six
  [3/13/21, 1:31:02 PM] Auntie: Six

  """

pub const joined: List<Text> = [
  "18:00 Ann Who&#39;s coming on Sunday?",
  "18:05 Dad We are",
  "18:06 Ann Bring chairs",
  "18:30 Dad How many?",
  "18:31 Ann Six",
  "18:31 Ann Six",
]

pub const with_photo = "13/03/2021, 18:40 - Dad: IMG-1.jpg (file attached)\n"

pub fn with_ann(scene: fn()) { with_dropped("ann.txt", ann, scene) }

// The page's messages, in the form that `joined` has.
pub fn said() -> List<Text> { visible_lines(page()).filter(line => line.get(2) == ':') }
