import ../runs { run_rows, run_trial }
import ../samples { Level, PlayTime }
import ./reading {
  bars, between, groups, panel_texts, paths, pixels_by_column, staircase_colors, words,
}

// These arrive at 15 and 36 ms. The axes end at 40, so a millisecond is 11 pixels and a byte is 7.
const pair = "a,10,5,20 b,25,1,30"

test "delivery and demand are running totals" {
  picture = run_rows(pair).chart()
  expect paths(picture, "delivery") == ["M0 280H165V210H385", "M385 210H396V35H396", "M396 35H440"]
  expect paths(picture, "demand") == ["M0 280H220V210H330V35H440"]
  expect paths(picture, "shifted-demand") == ["M0 280H286V210H396V35H440"]
  expect paths(run_rows(pair, screen_ms: 2).chart(), "demand") == ["M0 280H242V210H352V35H440"]
}

test "each stretch has its bottleneck's color" {
  picture = run_rows("a,10,8,0 b,10,8,0", buffer: 19).chart()
  expect bars(picture, "bottleneck")
    == ["blue 0..110", "amber 110..198", "blue 198..308", "green 308..396"]
  expect between(groups(picture, "delivery"), "stroke='", "'")
    == [svg.Color.blue, :amber, :blue, :green, :idle].map(color => "{color.hex}")
}

test "stretches that are thinner than a pixel give the staircase the commonest bottleneck" {
  rows = List.filled(2000, "a,1,9,0").join(" ")
  expect staircase_colors(run_rows(rows, buffer: 1).chart()) == List.filled(440, svg.Color.green)
}

fn tiles(count: Int, buffer: Int) -> Text {
  run_rows(List.filled(count, "tile,1MB,8,0").join(" "), [100_000_000], buffer).chart()
}

test "many short waits for the buffer take their share of the strip" {
  // Each tile is read for 10 ms, and then holds up the next for 8.
  pixels = pixels_by_column(tiles(3000, 1_000_000), "bottleneck").flat_map(column => column)
  expect (9 * pixels.count(color => color is :amber) - 4 * pixels.size).abs() < pixels.size / 4
  expect not bars(tiles(3000, 2_000_000), "bottleneck").any(bar => bar.starts_with("amber"))
}

test "a panel says what the buffer adds to the load, unless that's nothing" {
  expect words(groups(tiles(3000, 1_000_000), "heading"))[4..]
    == ["The buffer adds 23,992 ms to the load"]
  expect not tiles(3000, 2_000_000).contains("The buffer adds")
  expect words(run_rows("a,1,0.000001,0 b,1,0,0", buffer: 1).chart())
    .has("The buffer adds 1 ms to the load")
}

test "a shortfall is shaded from the need until the delivery" {
  picture = run_rows(pair).chart()
  expect paths(picture, "shortfalls") == ["M330 210V35H396V210H330Z"]
  expect paths(picture, "washes") == ["M330 35V0H396V35H330Z"]
  expect bars(picture, "play") == ["light_gray 0..330", "red 330..396", "light_gray 396..440"]
  expect bars(picture, "with-head-start") == ["ink 0..66", "light_gray 66..440"]
}

test "many brief stalls don't look like a freeze" {
  // Play stalls for 31 ms in all, and loading takes 3,030 of the axis's 3,500.
  picture =
    run_rows(List.filled_by(3000, at => "tile,101kB,0,{at}").join(" "), [100_000_000]).chart()
  expect bars(picture, "play") == ["pink 0..381", "light_gray 381..440"]
  expect words(picture).has("brief stalls")
}

test "a column that's stalled for just half of its time is red" {
  expect bars(run_rows("a,10,5,20 b,25,1,35.5").chart(), "play")
    == ["light_gray 0..390", "red 390..396", "light_gray 396..440"]
  expect bars(run_rows("a,10,5,20 b,25,1,35.500001").chart(), "play")
    == ["light_gray 0..390", "pink 390..391", "red 391..396", "light_gray 396..440"]
}

test "a stall that's too short for a float still shows, even past the axis's end" {
  // The axis ends at 1e12 ms, which is when this stall of a nanosecond begins.
  size = 1_000_000_000_000_000_000
  row = samples.TrialRow { size, unpack: 1, needed: size - 999_999 }
  trial = samples.Trial { rows: [row], speed: 1_000_000_000, buffer: size, screen: 999_999 }
  expect bars(run_trial(trial).chart(), "play") == ["light_gray 0..439", "pink 439..440"]
}

test "an empty asset that's a nanosecond late still shows, though the totals are ahead" {
  picture = run_rows("early,35,0,39 tiny,0,0.000001,35").chart()
  expect paths(picture, "shortfalls") == ["M385 284V280H386V284H385Z"]
  expect bars(picture, "play").has("pink 385..386")
}

test "a loading screen that lasts under half a column isn't drawn" {
  // The axis ends at 10 s, so a column lasts nearly 23 ms.
  expect bars(run_rows("a,11,0,0 b,9000,0,9500").chart(), "with-head-start")
    == ["light_gray 0..440"]
  expect bars(run_rows("a,12,0,0 b,9000,0,9500").chart(), "with-head-start")
    == ["ink 0..1", "light_gray 1..440"]
}

test "stalls show just when the loading screen is too short" (level: Level, screen_ms: PlayTime) {
  run = run_trial(level.trial(screen_ms))
  picture = run.chart()
  is_too_short = screen_ms < run.given.outcomes[0].head_start_ms
  expect paths(picture, "shortfalls").is_empty() != is_too_short
  expect bars(picture, "play").any(bar => bar.cut(' ').0 is "red" | "pink") == is_too_short
}

test "late assets are named, and others aren't" {
  picture = run_rows(pair).chart()
  expect words(groups(picture, "late")) == ["b", "stalls 6 ms · 6 ms late"]
  expect words(groups(picture, "callouts")) == ["b"]
  expect paths(picture, "callouts") == ["M330 30v5"]
  expect bars(picture, "late") == ["light_gray 0..440", "red 330..396", "red 330..396"]
  expect words(groups(picture, "heading"))[2..]
    == ["The head start is set by b", "1 stall with no loading screen, 6 ms in all"]
}

test "a label on the plot moves with the loading screen" {
  expect paths(run_rows(pair, screen_ms: 2).chart(), "callouts") == ["M352 30v5"]
}

test "the heading names the asset that sets the head start, wherever it's read" {
  picture = run_rows("a,1,0,0 b,9,0,1 c,1,0,50").chart()
  expect words(groups(picture, "heading"))[2] == "The head start is set by b"
}

test "a short list keeps the asset that sets the head start, and the longest stall" {
  picture = run_rows("a,1,0,0 b,50,0,1 c,9,0,2 d,2,0,3").chart(most_names: 2)
  expect between(groups(picture, "late"), "<title>", "<") == ["b", "d"]
  expect words(picture).has("and 2 more late assets")
}

test "a name can't add markup" {
  picture = run_rows("</text><script>&,1,0,0").chart()
  expect not picture.contains("<script")
  expect words(picture).has("&lt;/text&gt;&lt;script&gt;&amp;")
}

test "a long name keeps its end, and is whole in its tooltip" {
  name = "{"世界/".repeat(60)}boss.pak"
  row = groups(run_rows("{name},1,0,0").chart(), "late")
  expect words(row)[0].starts_with("…") and words(row)[0].ends_with("/boss.pak")
  expect row.contains("<title>{name}</title>")
}

test "a long name in wide letters stops short of its figures" {
  // Each of these letters is drawn 12 pixels wide, and the figures take the last 100 of 440.
  row = groups(run_rows("{"Ш".repeat(60)},1,0,0").chart(), "late")
  expect words(row)[0].char_count() * 12 <= 340
}

test "drives stand side by side, on the same axes" {
  picture = run_rows(pair, [5000, 1000]).chart()
  expect between(picture, "<g class='panel' transform='translate(", ")") == ["104 156", "644 156"]
  expect words(picture).filter(line => line.starts_with("Head start "))
    == ["Head start 0 ms", "Head start 6 ms"]
  grids = between(picture, "<g class='grid'", "</g>")
  expect grids[0] == grids[1]
}

test "each drive is plotted at its own speed, and the slowest fits" {
  // At 2,500 B/s the assets arrive at 9 and 15 ms.
  expect bars(run_rows(pair, [2500, 1000]).chart(), "bottleneck")
    == ["blue 0..154", "green 154..165", "blue 0..385", "green 385..396"]
}

test "a need far in the future doesn't squash the loading" {
  picture = run_rows("a,10,0,10 credits,10,0,7200000").chart()
  expect words(groups(picture, "grid")).last() == "40 ms"
  expect paths(picture, "demand") == ["M0 280H110V168H440"]
}

test "the smallest and largest numbers can be drawn" {
  longest = "9223372036854.775807"
  rows = each("a,0,0,0", "a,9e18,{longest},0 b,0,0,{longest}")
  picture = run_rows(rows, [1, Int.max_value()], screen_ms: each(0, 9_223_372_036_854)).chart()
  expect picture.ends_with("</svg>\n") and not picture.contains("NaN")
}

test "each drive gets a whole panel for the order by need, which gives the floor" {
  picture = run_rows("music,20,0,19 hero,10,5,1", [1000, 2000], screen_ms: 2).reordered().chart()
  expect words(groups(picture, "row-title")) == ["As given", "By need"]

  alone = panel_texts(run_rows("music,20,0,19 hero,10,5,1", [1000, 2000], screen_ms: 2).chart())
    + panel_texts(run_rows("hero,10,5,1 music,20,0,19", [1000, 2000], screen_ms: 2).chart())
  floors: List<List<Text>> = [
    [],
    [],
    ["Floor 14 ms, which no order that keeps the dependencies can beat"],
    ["Floor 9 ms, which no order that keeps the dependencies can beat"],
  ]
  panels = panel_texts(picture)
  expect panels.size == 4
  for at, panel in panels {
    expect between(panel, "<g class='", "'") == between(alone[at], "<g class='", "'")
    expect words(groups(panel, "heading")) == words(groups(alone[at], "heading")) + floors[at]
    expect words(groups(panel, "late")) == words(groups(alone[at], "late"))
    expect words(groups(panel, "callouts")).first() == "hero"
  }
}

test "the axes fit the order by need, even if it takes longer to load" {
  // As given, the stages work at the same time, and take 110 ms. By need they take turns, and 210.
  rows = "mesh,0,110,9000 hero,100,0,0"
  expect words(groups(run_rows(rows).chart(), "grid")).last() == "250 ms"
  expect panel_texts(run_rows(rows).reordered().chart())
      .map(panel => words(groups(panel, "grid")).last_items(1).join(""))
    == ["500 ms", "500 ms"]
}

// Returns the y that each of these groups is moved to.
fn tops(picture: Str, group: Str) -> List<Int> {
  between(picture, "<g class='{group}' transform='translate(", ")")
    .map(place => place.cut(' ').1?.to_int() else panic("a group has a y"))
}

test "plots side by side stay level, though the buffer only holds one of them back" {
  // At 1,000 B/s, c's read has to wait for a to leave. At the other speed, it's hidden behind b.
  picture = run_rows("a,10,20,0 b,0,5,0 c,10,0,0", [1000, 10_000], buffer: 10).chart()
  expect panel_texts(picture).map(panel => panel.contains("The buffer adds")) == [true, false]
  expect tops(picture, "plot") == [88, 88]
}

test "the second row clears the longest list above it, and the page clears both" {
  rows = "music,900,0,9000 " + List.filled_by(40, at => "a,10,0,{at * 4}").join(" ")
  speeds = each([1000, 50_000], [50_000, 1000])
  picture = run_rows(rows, speeds).reordered().chart(most_names: each(1, 16, 39, 1000))
  titles = tops(picture, "row-title")
  page_height = between(picture, " height=\"", "\"")[0].to_int() else panic("it has a height")
  expect between(picture, "<g class='panel' transform='translate(", " ")
    == ["104", "644", "104", "644"]
  for at, panel in panel_texts(picture) {
    top = tops(picture, "panel")[at]
    line_count = tops(panel, "late").size + panel.count(" more late asset")
    bottom = top + tops(panel, "late-list")[0] + 24 * line_count
    expect top > titles[at / 2] + 32
    expect bottom < if at < 2 { titles[1] } else { page_height }
  }
}
