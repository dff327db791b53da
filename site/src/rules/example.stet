// What a first visit shows, so that there's something to try before anything has been typed.
import ./board { Board }
import ./patterns { Pattern }
import ./typing { read_grid }

const words = """
  🙋 I, 👉 you, 👩 Mom, 👨 Dad, 🧸 teddy, ❓ what
  🤲 want, ❤️ like, 🏃 go, ⚽ play, 🍎 eat, 🥤 drink
  📖 book, 🎵 music, 🎈 balloon, 🌳 outside, 🍪 cookie, 🚽 potty
  😊 happy, 😢 sad, 😴 tired, 🤕 hurt, 🤗 hug, 🚫 not
  👍 yes, 👎 no, ➕ more, ✋ stop, 🆘 help, ✅ all done
  """

pub const phrases = """
  I want more x12
  Yes x10
  No x8
  All done x6
  Help x6
  I want drink x5
  More music x4
  Go outside x3
  Dad play balloon x2
  I hurt
  """

pub fn board() -> Board {
  Pattern.rows.apply(read_grid(words) catch _ { panic("the example has a mistake") })
}
