import ../runs { run_rows }
import ./reading { between, rectangles, words }

test "the legend gives each color its meaning" {
  swatches = between(run_rows("a,1,0,0").chart(), "<g class='key'", "</g>")
    .filter(key => not key.contains("fill='none'"))
  expect swatches.map(key => "{rectangles(key)[0].color.name}: {words(key)[0]}") == [
    "blue: drive",
    "green: unpacking",
    "amber: buffer",
    "red: shortfall",
    "light_gray: play",
    "pink: brief stalls",
    "red: stall",
    "ink: loading screen",
  ]
}
