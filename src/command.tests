// Runs the whole command on a simulated machine, which starts with a few files.
import server/scenarios
import ./main

pub const good = "sleepers Ann and Bob\nblanket 20\nBob: tuck 9\nAnn: coil left 20\n"
const bad = "sleepers Ann and Bob\nblanket 20\nCat: roll 3\n"
pub const tug = "sleepers Ann and Bob\nblanket 100\nAnn: roll 60\nBob: roll 50\n"
pub const frost = """
  # Mabel takes it all.
  sleepers Mabel and Arthur
  blanket 1200
  pace 90
  habit petal: tuck 50, kick left 60

  Arthur: roll 30, petal 6 times
  until morning
    Mabel: coil left 1000
    Arthur: snore
  end

  """

pub fn with_tool(scene: fn()) {
  scenarios.run(
    main.main,
    autostart: false,
    files: [("good", good), ("bad", bad), ("old", "old"), ("frost.night", frost)],
    scene,
  )
}
