// Links in the watched folder aren't followed.
import /src/main { player, wait_for_build, warnings, while_playing }
import ./helpers/saves { link, save_and_wait }

with main

test "a link that appears later gets a warning, with advice if it leads outside" {
  while_playing(() => {
    link("player.c", "src/link.c")
    link("../engine", "src/engine")
    wait_for_build()
  })

  expect warnings() == [
    `warning: "engine" is a link that leads outside src: watch a folder that holds both ends,`
      + " or ignore it with --ignore /engine",
    "warning: link.c is a link, and links aren't followed",
  ]
}

test "a new link doesn't delay tuning" {
  while_playing(() => {
    link("player.c", "src/b.txt")
    save_and_wait("player.c", player("5"))
    expect Exec.stdin_of(1).ends_with("jump 5\n\n")
  })
}
