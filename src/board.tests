import ./fixtures { inner, other, outer, player }

test "a board shows its lanes, signs and vehicles" {
  scene = Scene.new(
    [
      Roundabout { has_inner_lane: true, roads: [(:west, "W"), (:south, "S")] },
      Roundabout { column: 1, roads: [(:east, "E"), (:north, "Church")] },
    ],
    [player(inner(3)), other(:bus, outer(0)), other(:tractor, :link(1, :west))],
  )

  expect draw(scene, Position.at_start_of(scene)) == [
    `                                Church`,
    `        | =     v |           | =     v |`,
    `     .--'         '--.     .--'         '--.`,
    `    /     B --> o     \   /     # --> o     \`,
    `  -'       .   .       '-'       .---.       '-`,
    `  >   b  .       .  #   =   o  /~~~~~~~\  #   =`,
    `W          (~~~)               |~~~~~~~|        *E*`,
    `  =   #  .       @  o   T   #  \~~~~~~~/  o   <`,
    `  -.       .   .       .-.       '---'       .-`,
    `    \     o <-- #     /   \     o <-- #     /`,
    `     '--.         .--'     '--.         .--'`,
    `        | ^     = |           | ^     = |`,
    `             S`,
  ]
}
